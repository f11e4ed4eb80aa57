// Helpers that the page's tests share.
import test_tabs { BrowserTab, css }

// All that's drawn for one band.
pub fn picture_of(tab: BrowserTab, number: Int) -> List<Text?> {
  [
    tab.attribute(css("#band-{number} .motif"), "d"),
    tab.attribute(css("#band-{number} .motif"), "fill"),
    tab.attribute(css("#band-{number} .background"), "fill"),
  ]
}

pub fn pictures(tab: BrowserTab) -> List<List<Text?>> {
  List.filled_by(tab.count(css(".band")), at => picture_of(tab, at + 1))
}

pub fn enter(tab: BrowserTab, field: Str, text: Str) {
  tab.type(field, text)
  tab.press("enter")
}
