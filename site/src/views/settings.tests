import test_tabs { css, open_tab }
import ../reading { enter, open_design, unusual_design }

with test_tabs

test "a click straight after typing a stitch count lands on what she aimed at" {
  tab = open_tab("/")
  tab.resize(1400, 1000)
  tab.type("Stitches around", "97")
  tab.point_at(css(".colorways button", text: "Nordic"), 20.0, 10.0)
  tab.pointer_down()
  tab.pointer_up()
  expect tab.value("Stitches around") == "97" and tab.value("Name of yarn A") == "Snow"
}

// The count is taken as she presses on something else, which has to be there when she lets go.
test "no stitch count moves a button or a field" {
  set_time_limit(120s)
  tab = open_design(unusual_design())
  tab.resize(each(1400, 900, 360), 2000)
  controls = css(":is(.masthead, .controls, main) :is(button:not(.link), input, select)")
  before = tab.bounding_boxes(controls)
  expect before.size > 30
  for count in [96, 239, 32, 97] {
    enter(tab, "Stitches around", "{count}")
    expect tab.bounding_boxes(controls) == before
  }
}
