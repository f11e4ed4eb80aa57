import test_tabs { BrowserTab, css, open_tab }
import ../helpers/browsing { open_design, saved_design }
import ../helpers/designs { unusual_design }

with test_tabs

// `set_printing` wouldn't do. Its styles hide the fields, which ends an entry as real printing
// doesn't.
fn print_from_browser(tab: BrowserTab) -> Text {
  tab.fire_event(css("body"), "beforeprint")
  tab.texts(css(".pattern"))[0]
}

test "the browser's own Print takes a count that's typed but not entered" {
  tab = open_tab("/")
  tab.click("Pattern")
  tab.type("Stitches around", "120")
  expect print_from_browser(tab).contains("cast on 120 stitches")
}

test "whatever she's typing, the browser prints what it would once she had left the field" {
  set_time_limit(120s)
  (field, text) = each(
    ("Stitches around", "120"),
    ("Stitches around", "12"),
    ("Stitches around", ""),
    ("Stitches to 10 cm", "22.5"),
    ("Stitches to 10 cm", "2"),
    ("Rounds to 10 cm", ""),
    ("Meters in a ball", "100"),
    ("Meters you have of yarn A", "5"),
    ("Length in cm", "200"),
    ("Seed", "Mine"),
    ("Longest float", "9"),
    ("Name of yarn A", "Sea"),
  )
  tab = open_design(unusual_design())
  tab.click("Pattern")
  tab.type(field, text)
  printed = print_from_browser(tab)
  tab.focus("Print pattern")
  expect printed == print_from_browser(tab)
}

test "after printing, she can type over the count to get back the one that she had" {
  tab = open_design(unusual_design())
  tab.type("Stitches around", "48")
  tab.fire_event(css("body"), "beforeprint")
  for key in ["backspace", "3", "tab"] { tab.press(key) }

  expect tab.value("Stitches around") == "43" and saved_design(tab) == unusual_design()
}
