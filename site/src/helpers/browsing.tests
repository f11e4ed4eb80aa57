// Helpers that open the page, use its controls and read it back.
import codec
import json
import test_tabs { BrowserTab, css, open_tab }
import ../design { Band, Design }
import ../motifs { Motif }
import ../valley { Look }
import ../yarns { Pair }
import ./designs { lowest_bands }

// All that's drawn for one band.
pub fn picture_of(tab: BrowserTab, number: Int) -> List<Text?> {
  [
    tab.attribute(css("#band-{number} .motif"), "d"),
    tab.attribute(css("#band-{number} .motif"), "fill"),
    tab.attribute(css("#band-{number} .background"), "fill"),
  ]
}

pub fn pictures(tab: BrowserTab) -> List<List<Text?>> {
  List.filled_by(tab.count(css(".band")), at => picture_of(tab, at + 1))
}

pub fn enter(tab: BrowserTab, field: Str, text: Str) {
  tab.type(field, text)
  tab.press("enter")
}

// Opens a scarf of one band, with the motif in C (Pine) on A (Fleece).
pub fn open_one_band(motif: Motif) -> BrowserTab {
  var saved = lowest_bands("Eskdale", 1)
  saved.restyle(0, Look { motif, style: 0, yarns: Pair { motif: :c, background: :a } })
  open_design(saved)
}

// The first valley, with this longest float.
pub fn open_with_limit(limit: Int) -> BrowserTab {
  tab = open_tab("/")
  tab.type("Longest float", "{limit}")
  tab
}

pub fn open_design(saved: Design) -> BrowserTab {
  tab = open_tab("/")
  tab.store(:unsent, "design", json.encode(saved))
  tab
}

pub fn saved_design(tab: BrowserTab) -> Design {
  text = tab.stored(:unsent, "design") else panic("nothing was saved")
  json.try_decode<Design>(text) else panic("what was saved can't be read")
}

pub fn saved_bands(tab: BrowserTab) -> List<Band> { saved_design(tab).bands }

// Each band's motif yarn and background, from the bottom up. "CA" is C on A.
pub fn saved_yarns(tab: BrowserTab) -> List<Text> {
  saved_bands(tab)
    .map(band => "{band.look.yarns.motif.capital()}{band.look.yarns.background.capital()}")
}

// The motifs that Bands names, from the bottom up.
pub fn motif_names(tab: BrowserTab) -> List<Text> { tab.texts(css(".caption strong")).reversed() }

// One round as the pattern spells it out. This leaves Bands open.
pub fn round_in_words(tab: BrowserTab, round: Int) -> Text {
  tab.click("Pattern")
  if not tab.is_checked("Rounds in words") { tab.click("Rounds in words") }
  words = tab.texts(css(".chart li"))[round - 1]
  tab.click("Bands")
  words
}

// One column of the pattern's table of yarn, which is found by its heading.
pub fn column(tab: BrowserTab, heading: Str) -> List<Text> {
  at = tab.texts(css(".materials th")).find(heading) else panic("there's no such column")
  tab.texts(css(".materials td:nth-child({at + 1})"))
}

pub fn give_amount(tab: BrowserTab, capital: Str, meters: Str) {
  enter(tab, "Meters you have of yarn {capital}", meters)
}

pub fn turn_band(tab: BrowserTab, number: Int) {
  tab.click("Bands")
  tab.click("Edit band {number}")
  tab.click("Face the other way")
  tab.press("escape")
}

// The bands that say "turned" in Bands, from the bottom up, as in "3 Hares".
pub fn turned_bands(tab: BrowserTab) -> List<Text> {
  names = tab.texts(css(".caption > div")).reversed()
  List
    .filled_by(names.size, at => "{at + 1} {names[at]}")
    .filter_map(name => name.strip_suffix(" turned")?.text())
}

// Presses a button that copies a link, and returns that as an address to visit.
pub fn link_from(tab: BrowserTab, button: Str = "Copy link") -> Text {
  tab.click(button)
  link = tab.copied() else panic("nothing was copied")
  expect link.starts_with("http")
  "/#{link.cut('#').1 else ""}"
}

pub fn link_to(design: Design) -> Text { "/#valley-{codec.base64(json.encode(design))}" }
