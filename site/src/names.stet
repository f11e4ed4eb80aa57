// The seeds that "New valley" chooses from.
import unicode

const places = [
  "Alder", "Birk", "Bram", "Cold", "Dove", "Ember", "Fern", "Glen", "Hazel", "Kestrel", "Lark",
  "Moss", "Otter", "Raven", "Rowan", "Sorrel", "Thistle", "Wether", "Winter", "Yarrow",
]

const endings = [
  "beck", "combe", "dale", "fell", "fold", "garth", "holm", "lea", "mere", "shaw", "thwaite",
  "vale",
]

pub fn other_than(seed: Str) -> List<Text> {
  names = places.flat_map(place => endings.map(ending => "{place}{ending}"))
  names.filter(name => name != unicode.trim(seed))
}

expect other_than("Eskdale").has("Alderbeck") and not other_than("Alderbeck ").has("Alderbeck")
