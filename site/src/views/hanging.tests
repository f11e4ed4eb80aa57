import test_tabs { BrowserTab, css, open_tab }
import ../helpers/browsing { open_design }
import ../helpers/designs { unusual_design }
import ../scarf { knit_bands }

with test_tabs

fn top_band(tab: BrowserTab) -> Text? {
  tab.attribute(css(".preview .end-of-scarf:last-child > g:nth-child(2) path"), "d")
}

test "a whole turn of the tube brings the same stitches back" {
  tab = open_tab("/")
  front = top_band(tab)
  tab.type("Turn the tube", "10")
  expect top_band(tab) != front
  tab.type("Turn the tube", "360")
  expect top_band(tab) == front
}

test "the bands hang one under another from the last to the first, each in its own colors" {
  design = unusual_design()
  tab = open_design(design)
  var top = 0
  for at, band in knit_bands(design).reversed() {
    strip = ".preview .end-of-scarf:last-child > g:nth-child({at + 2})"
    expect tab.attribute(css(strip), "transform") == "translate(0 {top})"
    expect tab.count(css("{strip} path[fill^='{band.motif_color}']")) == 1
    expect tab.count(css("{strip} rect[fill^='{band.background_color}']")) == 1
    top += band.fabric.rows.size
  }
}
