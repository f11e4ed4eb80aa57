import test_tabs { css, open_tab }
import ./reading { enter, pictures }

with test_tabs

test "the design is still there after a reload" {
  tab = open_tab("/")
  tab.click("Nordic")
  tab.click("Lock band 3")
  tab.click("New valley")
  enter(tab, "Stitches around", "110")
  before = pictures(tab)
  tab.reload()
  expect pictures(tab) == before and tab.attribute("Lock band 3", "aria-pressed") == "true"
}

test "a burst of typing is undone in one step, and each click in its own" {
  tab = open_tab("/")
  first = pictures(tab)
  for seed in ["W", "Wa", "Was"] { tab.type("Seed", seed) }

  typed = pictures(tab)
  tab.click("Folk")
  tab.click("Folk")
  tab.click("Undo")
  expect pictures(tab) == typed
  tab.press("ctrl+z")
  expect pictures(tab) == first and tab.is_disabled("Undo")
  tab.click("Redo")
  tab.type("Seed", "Wasp")
  expect tab.is_disabled("Redo")
  tab.click("Undo")
  expect tab.value("Seed") == "Was"
}

test "two tabs share one design, and neither can undo the other's work" {
  (one, other) = (open_tab("/"), open_tab("/"))
  one.click("Lock band 2")
  other.click("New valley")
  expect pictures(one) == pictures(other) and one.is_disabled("Undo")
  expect other.attribute("Lock band 2", "aria-pressed") == "true"
}

test "a saved design that breaks a rule is set aside" {
  (good, bad) =
    each((`"limit":7`, `"limit":1`), (`"id":3`, `"id":2`), (`"background":"b"`, `"background":"h"`))
  tab = open_tab("/")
  first = pictures(tab)
  tab.click("Folk")
  tab.store(:local, "design", tab.stored(:local, "design")?.replace(good, bad))
  tab.reload()
  expect pictures(tab) == first
}

test "the page still works when nothing can be saved" {
  tab = open_tab("/")
  tab.set_storage_full(true)
  tab.click("Lock band 17")
  tab.click("Lock band 16")
  expect tab.count(css(".band.locked")) == 2
}
