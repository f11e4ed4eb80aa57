import test_tabs { BrowserTab, css, open_tab }
import ../helpers/browsing { column, enter, open_design }
import ../helpers/designs { unusual_design }

with test_tabs

test "an awkward stitch count is knitted, and an easier one is offered" {
  tab = open_tab("/")
  enter(tab, "Stitches around", "119")
  tab.click("Use 120")
  expect tab.value("Stitches around") == "120" and not tab.is_visible("Use 120")
}

// The count is taken as she presses on something else, which has to be there when she lets go.
test "no stitch count moves a button or a field" {
  set_time_limit(120s)
  tab = open_design(unusual_design())
  tab.resize(each(1400, 900, 360), 2000)
  controls = css(":is(.masthead, .controls, main) :is(button:not(.link), input, select)")
  before = tab.bounding_boxes(controls)
  expect before.size > 30
  for count in [96, 239, 32, 97] {
    enter(tab, "Stitches around", "{count}")
    expect tab.bounding_boxes(controls) == before
  }
}

fn length_and_width(tab: BrowserTab) -> List<Text> {
  tab.texts(css(".sizes dd"))[..2].map(size => "{size.cut('(').0.trim()}")
}

test "the size and the yarn follow her swatch, in any weight, and the charts don't" {
  set_time_limit(120s)
  tab = open_tab("/")
  tab.click("Pattern")
  charts = tab.texts(css(".chart"))
  tab.click("Your swatch")
  enter(tab, "Stitches to 10 cm", "22.5")
  enter(tab, "Rounds to 10 cm", "28")
  meters = column(tab, "Meters")
  expect meters == ["194", "241", "155", "140", "81", "81"]
    and length_and_width(tab) == ["136 cm", "21 cm"]
  expect column(tab, "Balls") == ["2", "3", "2", "2", "1", "1"]
  expect tab.texts(css(".chart")) == charts
  expect tab.texts(css(".facts dd"))[3] == "22.5 sts and 28 rounds to 10 cm (your swatch)"

  tab.type("Yarn weight", "Bulky")
  expect column(tab, "Meters") == meters and length_and_width(tab) == ["136 cm", "21 cm"]
  expect column(tab, "Balls") == ["4", "5", "3", "3", "2", "2"]

  enter(tab, "Rounds to 10 cm", "")
  expect length_and_width(tab) == ["224 cm", "21 cm"]
  for refused in ["9.5", "22.3", "51"] {
    enter(tab, "Stitches to 10 cm", refused)
    tab.focus("Copy link")
    expect tab.value("Stitches to 10 cm") == "22.5" and column(tab, "Meters") == meters
  }
}

test "the swatch is folded away until it's wanted, and its blanks show the weight's figures" {
  tab = open_tab("/")
  expect not tab.is_visible("Meters in a ball")
  tab.click("Your swatch")
  fields = ["Stitches to 10 cm", "Rounds to 10 cm", "Meters in a ball"]
  for (weight, figures) in [("DK", ["24", "26", "115"]), ("Bulky", ["15", "17", "55"])] {
    tab.type("Yarn weight", weight)
    for at, field in fields {
      expect tab.attribute(field, "placeholder") == figures[at] and tab.value(field) == ""
    }
  }

  // Clearing her last figure doesn't take the field from under her.
  for meters in ["100", ""] { enter(tab, "Meters in a ball", meters) }

  expect tab.is_visible("Meters in a ball")
}
