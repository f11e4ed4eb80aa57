import test_tabs { BrowserTab, css, open_tab }

with test_tabs

fn top_band(tab: BrowserTab) -> Text? {
  tab.attribute(css(".preview .end-of-scarf:last-child > g:nth-child(2) path"), "d")
}

test "a whole turn of the tube brings the same stitches back" {
  tab = open_tab("/")
  front = top_band(tab)
  tab.type("Turn the tube", "10")
  expect top_band(tab) != front
  tab.type("Turn the tube", "360")
  expect top_band(tab) == front
}
