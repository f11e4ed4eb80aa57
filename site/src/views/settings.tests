import test_tabs { css, open_tab }

with test_tabs

test "a click straight after typing a stitch count lands on what she aimed at" {
  tab = open_tab("/")
  tab.resize(1400, 1000)
  tab.type("Stitches around", "97")
  tab.point_at(css(".colorways button", text: "Nordic"), 20.0, 10.0)
  tab.pointer_down()
  tab.pointer_up()
  expect tab.value("Stitches around") == "97" and tab.value("Name of yarn A") == "Snow"
}
