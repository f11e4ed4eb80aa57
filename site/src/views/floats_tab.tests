import test_tabs { BrowserTab, css, open_tab }
import ../helpers/browsing { open_one_band }

with test_tabs

fn longest_floats(tab: BrowserTab) -> List<Int> {
  tab.texts(css(".strands small"))
    .filter_map(text => text.strip_prefix("Longest float: ")?.to_int())
}

test "the floats follow the limit, and only snag with the accents switched off" {
  tab = open_tab("/")
  tab.click("Floats")
  for limit in [4, 9] {
    tab.type("Longest float", "{limit}")
    expect longest_floats(tab).max() == limit
  }

  expect tab.count(css(".snags[d^=M]")) == 0
  tab.click("Accent stitches")
  expect longest_floats(tab).any(length => length > 9)
  expect tab.count(css(".snags[d^=M]")) == longest_floats(tab).count(length => length > 9)
}

// There are 8 firs, each with 6 rows that have 9 or 11 stitches of sky, and one row 9 wide. The
// join cuts one float of sky in each of those rows, but makes 3 long ones between rounds.
test "the report counts the accents, and the floats that they break" {
  tab = open_one_band(:firs)
  tab.type("Longest float", "8")
  tab.click("Floats")
  expect tab.has_text(css("#float-report"), "has 48 in the background, and 8 where")
  tab.click("Accent stitches")
  expect tab.has_text(css("#float-report"), "Without accents, {6 * 7 + 3 + 8} floats")
  expect longest_floats(tab) == [11]
}

// Three rounds of 16 zigzags are in view, and the background floats behind each of their stitches.
test "a float is drawn in the yarn that's resting" {
  tab = open_one_band(:path)
  tab.click("Floats")
  pale = tab.attribute(css(".floats path[stroke='#f5eedcff']"), "d") else ""
  expect pale.bytes.count(c => c == 'M') == 16 * (1 + 2 + 1)
}

// A fir has no accents at a limit of 12, and has some at 5.
test "with the accents off, the picture is the motif as it was drawn" {
  tab = open_one_band(:firs)
  tab.click("Floats")
  picture = css("#floats-1 path[fill='#2d5c46ff']")
  tab.type("Longest float", "12")
  drawn = tab.attribute(picture, "d")
  tab.type("Longest float", "5")
  expect tab.attribute(picture, "d") != drawn
  tab.click("Accent stitches")
  expect tab.attribute(picture, "d") == drawn
}
