import test_tabs { BrowserTab, css, open_tab }
import ../reading { enter, open_design, saved_design, unusual_design }

with test_tabs

test "a click straight after typing a stitch count lands on what she aimed at" {
  tab = open_tab("/")
  tab.resize(1400, 1000)
  tab.type("Stitches around", "97")
  tab.point_at(css(".colorways button", text: "Nordic"), 20.0, 10.0)
  tab.pointer_down()
  tab.pointer_up()
  expect tab.value("Stitches around") == "97" and tab.value("Name of yarn A") == "Snow"
}

// The count is taken as she presses on something else, which has to be there when she lets go.
test "no stitch count moves a button or a field" {
  set_time_limit(120s)
  tab = open_design(unusual_design())
  tab.resize(each(1400, 900, 360), 2000)
  controls = css(":is(.masthead, .controls, main) :is(button:not(.link), input, select)")
  before = tab.bounding_boxes(controls)
  expect before.size > 30
  for count in [96, 239, 32, 97] {
    enter(tab, "Stitches around", "{count}")
    expect tab.bounding_boxes(controls) == before
  }
}

// `set_printing` wouldn't do. Its styles hide the fields, which ends an entry as real printing
// doesn't.
fn print_from_browser(tab: BrowserTab) -> Text {
  tab.fire_event(css("body"), "beforeprint")
  tab.texts(css(".pattern"))[0]
}

test "the browser's own Print takes a count that's typed but not entered" {
  tab = open_tab("/")
  tab.click("Pattern")
  tab.type("Stitches around", "120")
  expect print_from_browser(tab).contains("cast on 120 stitches")
}

test "whatever she's typing, the browser prints what it would once she had left the field" {
  set_time_limit(120s)
  (field, text) = each(
    ("Stitches around", "120"),
    ("Stitches around", "12"),
    ("Stitches around", ""),
    ("Seed", "Mine"),
    ("Longest float", "9"),
    ("Name of yarn A", "Sea"),
  )
  tab = open_design(unusual_design())
  tab.click("Pattern")
  tab.type(field, text)
  printed = print_from_browser(tab)
  tab.focus("Print pattern")
  expect printed == print_from_browser(tab)
}

test "after printing, she can type over the count to get back the one that she had" {
  tab = open_design(unusual_design())
  tab.type("Stitches around", "48")
  tab.fire_event(css("body"), "beforeprint")
  for key in ["backspace", "3", "tab"] { tab.press(key) }

  expect tab.value("Stitches around") == "43" and saved_design(tab) == unusual_design()
}
