// The design that's being worked on. Every change to it goes through `change`.
import ./design { Design }
import ./scarf

const places = [
  "Alder", "Birk", "Bram", "Cold", "Dove", "Ember", "Fern", "Glen", "Hazel", "Kestrel", "Lark",
  "Moss", "Otter", "Raven", "Rowan", "Sorrel", "Thistle", "Wether", "Winter", "Yarrow",
]

const endings = [
  "beck", "combe", "dale", "fell", "fold", "garth", "holm", "lea", "mere", "shaw", "thwaite",
  "vale",
]

pub var current = Design("Eskdale")
pub live bands = scarf.knit_bands(@current)

pub live title = if @current.seed.is_blank() {
  "A nameless valley"
} else {
  "{@current.seed.trim()}"
}

// The rounds in one half of the scarf.
pub live rounds = scarf.count_rounds(@bands)
pub live width_mm = @current.weight.flat_width_mm(@current.stitch_count)
pub live length_mm = @current.weight.length_mm(@rounds)

pub fn change(make_change: fn(edit Design)) { make_change(edit @current) }

pub fn new_valley() {
  names = places
    .flat_map(place => endings.map(ending => "{place}{ending}"))
    .filter(name => name != @current.seed)
  seed = names[Random.below(names.size)]
  change(it => it.reseed(seed))
}
