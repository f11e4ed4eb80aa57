import test_tabs { BrowserTab, css, open_tab }

with test_tabs

fn longest_floats(tab: BrowserTab) -> List<Int> {
  tab.texts(css(".strands small"))
    .filter_map(text => text.strip_prefix("Longest float: ")?.to_int())
}

test "the floats follow the limit, and only snag with the accents switched off" {
  tab = open_tab("/")
  tab.click("Floats")
  for limit in [4, 9] {
    tab.type("Longest float", "{limit}")
    expect longest_floats(tab).max() == limit
  }

  expect tab.count(css(".snags[d^=M]")) == 0
  tab.click("Accent stitches")
  expect longest_floats(tab).any(length => length > 9)
  expect tab.count(css(".snags[d^=M]")) == longest_floats(tab).count(length => length > 9)
}
