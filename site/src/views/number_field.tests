import test_tabs { css, open_tab }
import ../helpers/browsing { enter, open_design, pictures, saved_design }
import ../helpers/designs { unusual_design }

with test_tabs

test "each field offers its number's range" {
  tab = open_design(unusual_design())
  for (field, least, most) in [
    ("Stitches around", "32", "240"),
    ("Longest float", "4", "12"),
    ("Stitches to 10 cm", "10", "50"),
    ("Rounds to 10 cm", "10", "50"),
    ("Meters in a ball", "10", "2000"),
    ("Length in cm", "60", "250"),
    ("Meters you have of yarn B", "0", "9999"),
  ] {
    expect tab.attribute(field, "min") == least and tab.attribute(field, "max") == most
  }

  expect tab.is_visible("From 60 to 250, without the fringe.")
}

test "a stitch count that can't be used leaves the scarf alone" {
  tab = open_tab("/")
  before = pictures(tab)
  enter(tab, "Stitches around", each("31", "241", "", "-96", "96.5"))
  expect pictures(tab) == before
}

// Each number that she may leave blank, with its least and most, and some that are refused.
const optional_numbers: List<(Text, List<Text>, List<Text>)> = [
  ("Stitches to 10 cm", ["10", "50"], ["9.5", "50.5", "22.3"]),
  ("Rounds to 10 cm", ["10", "50"], ["9.5", "50.5", "22.3"]),
  ("Meters in a ball", ["10", "2000"], ["9", "2001", "100.5"]),
  ("Length in cm", ["60", "250"], ["59", "251", "100.5"]),
  ("Meters you have of yarn B", ["0", "9999"], ["-1", "10000", "7.5"]),
]

test "a number of her own takes its whole range and a blank, and nothing else" {
  set_time_limit(120s)
  (field, taken, refused) = each(optional_numbers)
  tab = open_design(unusual_design())
  for text in refused {
    enter(tab, field, text)
    tab.focus("Copy link")
    expect saved_design(tab) == unusual_design() and tab.value(field) != text
  }

  for text in taken + [""] {
    enter(tab, field, text)
    tab.reload()

    // A fold that has no figures left is closed again.
    if field == "Length in cm" and text == "" { tab.click("Your length") }
    expect tab.value(field) == text
  }
}

test "a click straight after typing a stitch count lands on what she aimed at" {
  tab = open_tab("/")
  tab.resize(1400, 1000)
  tab.type("Stitches around", "97")
  tab.point_at(css(".colorways button", text: "Nordic"), 20.0, 10.0)
  tab.pointer_down()
  tab.pointer_up()
  expect tab.value("Stitches around") == "97" and tab.value("Name of yarn A") == "Snow"
}
