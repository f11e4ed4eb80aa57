// Helpers that the page's tests share.
import json
import test_tabs { BrowserTab, css, open_tab }
import ./design { Design }
import ./gauge { Density, OwnGauge }
import ./motifs { Motif }
import ./valley { Look }
import ./yarns { Colorway, Pair, Yarn, hex }

// All that's drawn for one band.
pub fn picture_of(tab: BrowserTab, number: Int) -> List<Text?> {
  [
    tab.attribute(css("#band-{number} .motif"), "d"),
    tab.attribute(css("#band-{number} .motif"), "fill"),
    tab.attribute(css("#band-{number} .background"), "fill"),
  ]
}

pub fn pictures(tab: BrowserTab) -> List<List<Text?>> {
  List.filled_by(tab.count(css(".band")), at => picture_of(tab, at + 1))
}

pub fn enter(tab: BrowserTab, field: Str, text: Str) {
  tab.type(field, text)
  tab.press("enter")
}

// Opens a scarf of one band, with the motif in C (Pine) on A (Fleece).
pub fn open_one_band(motif: Motif) -> BrowserTab {
  var saved = Design("Eskdale")
  for id in 1..17 { saved.remove_band(id) }

  saved.restyle(0, Look { motif, way: 0, yarns: Pair { motif: :c, background: :a } })
  open_design(saved)
}

pub fn open_design(saved: Design) -> BrowserTab {
  tab = open_tab("/")
  tab.store(:unsent, "design", json.encode(saved))
  tab
}

pub fn saved_design(tab: BrowserTab) -> Design? {
  json.try_decode<Design>(try tab.stored(:unsent, "design"))
}

// Nothing here is as a new design has it, so anything that's reset will show. Its five bands have
// the ids 13, 14, 15, 12 and 16, and the third is locked.
pub fn unusual_design() -> Design {
  var unusual = Design("Wasdale")
  for id in 0..12 { unusual.remove_band(id) }

  unusual.move_band(12, 3)
  unusual.use_basket(Colorway.nordic.basket())
  unusual.edit_yarn(:b, Yarn { name: "Gran's \"best\" blå", color: hex("#123456"), amount: 12 })
  unusual.edit_yarn(:e, Yarn { ..unusual.basket[:e], amount: 300 })
  unusual.restyle(15, Look { motif: :sheep, way: 2, yarns: Pair { motif: :a, background: :b } })
  unusual.toggle_lock(15)
  unusual.set_stitch_count(43)
  unusual.set_limit(5)
  unusual.set_weight(:aran)
  unusual.set_own_gauge(OwnGauge {
    stitches: Density.read("18.5"),
    rounds: Density.read("21"),
    ball_meters: 90,
  })

  unusual.set_length(70)
  unusual
}

// One column of the pattern's table of yarn, which is found by its heading.
pub fn column(tab: BrowserTab, heading: Str) -> List<Text> {
  at = tab.texts(css(".materials th")).find(heading) else panic("there's no such column")
  tab.texts(css(".materials td:nth-child({at + 1})"))
}

pub fn give_amount(tab: BrowserTab, capital: Str, meters: Str) {
  enter(tab, "Meters you have of yarn {capital}", meters)
}

// The first valley, with a longest float of 9 and these bands turned.
pub fn open_turned(numbers: [Int]) -> BrowserTab {
  tab = open_tab("/")
  tab.type("Longest float", "9")
  for number in numbers { turn_band(tab, number) }

  tab
}

pub fn turn_band(tab: BrowserTab, number: Int) {
  tab.click("Bands")
  tab.click("Edit band {number}")
  tab.click("Face the other way")
  tab.press("escape")
}

// The bands that say "turned" in Bands, from the bottom up, as in "3 Hares".
pub fn turned_bands(tab: BrowserTab) -> List<Text> {
  names = tab.texts(css(".caption > div")).reversed()
  List
    .filled_by(names.size, at => "{at + 1} {names[at]}")
    .filter_map(name => name.strip_suffix(" turned")?.text())
}
