import test_tabs { BrowserTab, css, open_tab }
import ../helpers/browsing { column, enter, open_design, saved_design }
import ../helpers/designs { unusual_design }

with test_tabs

test "a click straight after typing a stitch count lands on what she aimed at" {
  tab = open_tab("/")
  tab.resize(1400, 1000)
  tab.type("Stitches around", "97")
  tab.point_at(css(".colorways button", text: "Nordic"), 20.0, 10.0)
  tab.pointer_down()
  tab.pointer_up()
  expect tab.value("Stitches around") == "97" and tab.value("Name of yarn A") == "Snow"
}

// The count is taken as she presses on something else, which has to be there when she lets go.
test "no stitch count moves a button or a field" {
  set_time_limit(120s)
  tab = open_design(unusual_design())
  tab.resize(each(1400, 900, 360), 2000)
  controls = css(":is(.masthead, .controls, main) :is(button:not(.link), input, select)")
  before = tab.bounding_boxes(controls)
  expect before.size > 30
  for count in [96, 239, 32, 97] {
    enter(tab, "Stitches around", "{count}")
    expect tab.bounding_boxes(controls) == before
  }
}

// `set_printing` wouldn't do. Its styles hide the fields, which ends an entry as real printing
// doesn't.
fn print_from_browser(tab: BrowserTab) -> Text {
  tab.fire_event(css("body"), "beforeprint")
  tab.texts(css(".pattern"))[0]
}

test "the browser's own Print takes a count that's typed but not entered" {
  tab = open_tab("/")
  tab.click("Pattern")
  tab.type("Stitches around", "120")
  expect print_from_browser(tab).contains("cast on 120 stitches")
}

test "whatever she's typing, the browser prints what it would once she had left the field" {
  set_time_limit(120s)
  (field, text) = each(
    ("Stitches around", "120"),
    ("Stitches around", "12"),
    ("Stitches around", ""),
    ("Stitches to 10 cm", "22.5"),
    ("Stitches to 10 cm", "2"),
    ("Rounds to 10 cm", ""),
    ("Meters in a ball", "100"),
    ("Meters you have of yarn A", "5"),
    ("Length in cm", "200"),
    ("Seed", "Mine"),
    ("Longest float", "9"),
    ("Name of yarn A", "Sea"),
  )
  tab = open_design(unusual_design())
  tab.click("Pattern")
  tab.type(field, text)
  printed = print_from_browser(tab)
  tab.focus("Print pattern")
  expect printed == print_from_browser(tab)
}

test "after printing, she can type over the count to get back the one that she had" {
  tab = open_design(unusual_design())
  tab.type("Stitches around", "48")
  tab.fire_event(css("body"), "beforeprint")
  for key in ["backspace", "3", "tab"] { tab.press(key) }

  expect tab.value("Stitches around") == "43" and saved_design(tab) == unusual_design()
}

fn length_and_width(tab: BrowserTab) -> List<Text> {
  tab.texts(css(".sizes dd"))[..2].map(size => "{size.cut('(').0.trim()}")
}

test "the size and the yarn follow her swatch, in any weight, and the charts don't" {
  set_time_limit(120s)
  tab = open_tab("/")
  tab.click("Pattern")
  charts = tab.texts(css(".chart"))
  tab.click("Your swatch")
  enter(tab, "Stitches to 10 cm", "22.5")
  enter(tab, "Rounds to 10 cm", "28")
  meters = column(tab, "Meters")
  expect meters == ["194", "241", "155", "140", "81", "81"]
    and length_and_width(tab) == ["136 cm", "21 cm"]
  expect column(tab, "Balls") == ["2", "3", "2", "2", "1", "1"]
  expect tab.texts(css(".chart")) == charts
  expect tab.texts(css(".facts dd"))[3] == "22.5 sts and 28 rounds to 10 cm (your swatch)"

  tab.type("Yarn weight", "Bulky")
  expect column(tab, "Meters") == meters and length_and_width(tab) == ["136 cm", "21 cm"]
  expect column(tab, "Balls") == ["4", "5", "3", "3", "2", "2"]

  enter(tab, "Rounds to 10 cm", "")
  expect length_and_width(tab) == ["224 cm", "21 cm"]
  for refused in ["9.5", "22.3", "51"] {
    enter(tab, "Stitches to 10 cm", refused)
    tab.focus("Copy link")
    expect tab.value("Stitches to 10 cm") == "22.5" and column(tab, "Meters") == meters
  }
}

test "the swatch is folded away until it's wanted, and its blanks show the weight's figures" {
  tab = open_tab("/")
  expect not tab.is_visible("Meters in a ball")
  tab.click("Your swatch")
  fields = ["Stitches to 10 cm", "Rounds to 10 cm", "Meters in a ball"]
  for (weight, figures) in [("DK", ["24", "26", "115"]), ("Bulky", ["15", "17", "55"])] {
    tab.type("Yarn weight", weight)
    for at, field in fields {
      expect tab.attribute(field, "placeholder") == figures[at] and tab.value(field) == ""
    }
  }

  // Clearing her last figure doesn't take the field from under her.
  for meters in ["100", ""] { enter(tab, "Meters in a ball", meters) }

  expect tab.is_visible("Meters in a ball")
}

// Each number that she may leave blank, with its least and most, and some that are refused.
const optional_numbers: List<(Text, List<Text>, List<Text>)> = [
  ("Stitches to 10 cm", ["10", "50"], ["9.5", "50.5", "22.3"]),
  ("Rounds to 10 cm", ["10", "50"], ["9.5", "50.5", "22.3"]),
  ("Meters in a ball", ["10", "2000"], ["9", "2001", "100.5"]),
  ("Length in cm", ["60", "250"], ["59", "251", "100.5"]),
  ("Meters you have of yarn B", ["0", "9999"], ["-1", "10000", "7.5"]),
]

test "a number of her own takes its whole range and a blank, and nothing else" {
  set_time_limit(120s)
  (field, taken, refused) = each(optional_numbers)
  tab = open_design(unusual_design())
  for text in refused {
    enter(tab, field, text)
    tab.focus("Copy link")
    expect saved_design(tab) == unusual_design() and tab.value(field) != text
  }

  for text in taken + [""] {
    enter(tab, field, text)
    tab.reload()

    // A fold that has no figures left is closed again.
    if field == "Length in cm" and text == "" { tab.click("Your length") }
    expect tab.value(field) == text
  }
}
