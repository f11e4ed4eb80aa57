import json
import test_tabs { css, open_tab }
import ./helpers/browsing { enter, open_design, pictures }
import ./helpers/designs { unusual_design }

with test_tabs

test "the design is still there after a reload" {
  tab = open_tab("/")
  tab.click("Nordic")
  tab.click("Lock band 3")
  tab.click("New valley")
  enter(tab, "Stitches around", "110")
  before = pictures(tab)
  tab.reload()
  expect pictures(tab) == before and tab.attribute("Lock band 3", "aria-pressed") == "true"
}

test "the fields show the settings that were saved" {
  tab = open_design(unusual_design())
  tab.reload()
  expect tab.value("Stitches around") == "43" and tab.value("Yarn weight") == "aran"
  expect tab.value("Longest float") == "5" and tab.texts(css("output")) == ["5 stitches"]
}

test "a saved design that breaks a rule is set aside" {
  (good, bad) =
    each((`"limit":7`, `"limit":1`), (`"id":3`, `"id":2`), (`"background":"b"`, `"background":"h"`))
  tab = open_tab("/")
  first = pictures(tab)
  tab.click("Folk")
  tab.store(:unsent, "design", tab.stored(:unsent, "design")?.replace(good, bad))
  tab.reload()
  expect pictures(tab) == first
}

test "the page still works when nothing can be saved" {
  tab = open_tab("/")
  tab.set_storage_full(true)
  tab.click("Lock band 17")
  tab.click("Lock band 16")
  expect tab.count(css(".band.locked")) == 2
}

// A test can't kill the browser, so this looks for the design in the area that outlasts that.
test "the design is kept where a crash can't take it" {
  tab = open_tab("/")
  tab.type("Seed", "Mine")
  expect tab.stored(:unsent, "design") == json.encode(Design("Mine"))
}
