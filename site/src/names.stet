// The seeds that "New valley" chooses from.

const places = [
  "Alder", "Birk", "Bram", "Cold", "Dove", "Ember", "Fern", "Glen", "Hazel", "Kestrel", "Lark",
  "Moss", "Otter", "Raven", "Rowan", "Sorrel", "Thistle", "Wether", "Winter", "Yarrow",
]

const endings = [
  "beck", "combe", "dale", "fell", "fold", "garth", "holm", "lea", "mere", "shaw", "thwaite",
  "vale",
]

pub fn all() -> List<Text> {
  places.flat_map(place => endings.map(ending => "{place}{ending}"))
}
