// Helpers that the page's tests share.
import json
import test_tabs { BrowserTab, css, open_tab }
import ./design { Design }
import ./motifs { Motif }
import ./valley { Look }
import ./yarns { Pair }

// All that's drawn for one band.
pub fn picture_of(tab: BrowserTab, number: Int) -> List<Text?> {
  [
    tab.attribute(css("#band-{number} .motif"), "d"),
    tab.attribute(css("#band-{number} .motif"), "fill"),
    tab.attribute(css("#band-{number} .background"), "fill"),
  ]
}

pub fn pictures(tab: BrowserTab) -> List<List<Text?>> {
  List.filled_by(tab.count(css(".band")), at => picture_of(tab, at + 1))
}

pub fn enter(tab: BrowserTab, field: Str, text: Str) {
  tab.type(field, text)
  tab.press("enter")
}

// Opens a scarf of one band, with the motif in C (Pine) on A (Fleece).
pub fn open_one_band(motif: Motif) -> BrowserTab {
  var saved = Design("Eskdale")
  for id in 1..17 { saved.remove_band(id) }

  saved.restyle(0, Look { motif, way: 0, yarns: Pair { motif: :c, background: :a } })
  tab = open_tab("/")
  tab.store(:local, "design", json.encode(saved))
  tab
}
