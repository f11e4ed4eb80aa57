import test_tabs { BrowserTab, css, open_tab }
import ../helpers/browsing { open_design, saved_design, turn_band, turned_bands }
import ../helpers/designs { unusual_design }
import ../helpers/entries { number_entries, running_entries }

with test_tabs

test "Ctrl+Z after a slip in the seed brings back the bands that she'd chosen" {
  tab = open_design(unusual_design())
  tab.press_in("Seed", "x")
  expect saved_design(tab) != unusual_design()
  tab.press("ctrl+z")
  expect tab.value("Seed") == "Wasdale" and saved_design(tab) == unusual_design()
}

test "the keys undo and redo the whole design, from any field that changes it as she goes" {
  set_time_limit(120s)
  (field, text, _) = each(running_entries)
  tab = open_design(unusual_design())
  tab.click("Lock band 1")
  before = (saved_design(tab), tab.value(field))
  tab.type(field, text)
  after = (saved_design(tab), tab.value(field))
  tab.press_in(field, "ctrl+z")
  expect (saved_design(tab), tab.value(field)) == before and before.0 != after.0
  tab.press_in(field, "ctrl+shift+z")
  expect (saved_design(tab), tab.value(field)) == after
}

test "Ctrl+Z in a half-typed number takes back the typing, and not her last change" {
  set_time_limit(120s)
  (field, _, _) = each(number_entries)
  tab = open_design(unusual_design())
  tab.click("Lock band 1")
  (before, shown) = (saved_design(tab), tab.value(field))
  tab.press_in(field, "9")
  expect tab.value(field) != shown
  tab.press("ctrl+z")
  expect tab.value(field) == shown and saved_design(tab) == before
}

test "whatever she entered last, the keys in a number's field change nothing but that field" {
  set_time_limit(120s)
  (number, _, _) = each(number_entries)
  others = (number_entries[..] + running_entries).filter(entry => entry.0 != number)
  tab = open_design(unusual_design())
  for (field, text, _) in others {
    tab.type(field, text)
    tab.focus(number)
    before = (saved_design(tab), others.map(other => tab.value(other.0)))
    for keys in ["ctrl+z", "ctrl+shift+z"] {
      tab.press(keys)
      expect (saved_design(tab), others.map(other => tab.value(other.0))) == before
      expect tab.is_focused(number)
    }
  }
}

fn is_wasdale_with_turned_boats(tab: BrowserTab) -> Bool {
  tab.value("Seed") == "Wasdale"
    and turned_bands(tab) == ["3 Boats"]
    and tab.texts(css(":is(#band-4, #band-8) strong")) == ["Hills", "Path"]
}

test "Undo and Redo in the count leave her seed, her bands and the focus" {
  set_time_limit(120s)
  tab = open_tab("/")
  tab.type("Seed", "Wasdale")
  turn_band(tab, 3)
  tab.click("Stitches around")
  tab.press("up")
  for keys in ["ctrl+z", "ctrl+shift+z"] {
    for _ in 0..5 {
      tab.press(keys)
      expect is_wasdale_with_turned_boats(tab) and tab.is_focused("Stitches around")
    }
  }

  tab.reload()
  expect is_wasdale_with_turned_boats(tab)
}

test "Undo in a number's field leaves a yarn's new name, and takes back her typing there" {
  set_time_limit(120s)
  tab = open_tab("/")
  tab.type("Name of yarn A", "Cream")
  tab.click("Yarn you have")
  tab.click("Meters you have of yarn B")
  tab.press("ctrl+z")
  expect tab.value("Name of yarn A") == "Cream"
  tab.type("Stitches around", "100")
  tab.press("ctrl+z")
  expect tab.value("Stitches around") == "96" and tab.value("Name of yarn A") == "Cream"
  tab.press("ctrl+shift+z")
  expect tab.value("Stitches around") == "100"
}

test "dragging a number toward the seed doesn't let Undo in its field change the seed" {
  set_time_limit(120s)
  tab = open_tab("/")
  tab.press_in("Stitches around", "ctrl+a")
  tab.point_at("Stitches around", 18.0, 16.0)
  tab.pointer_down()
  for x in [120.0, 130.0] { tab.point_at("Seed", x, 16.0) }

  tab.pointer_up()
  seed = tab.value("Seed")
  tab.press_in("Stitches around", "ctrl+z")
  expect tab.value("Seed") == seed
}
