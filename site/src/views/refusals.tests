import test_tabs { BrowserTab, css, open_tab }
import ../design { Design }
import ../helpers/browsing { enter, link_from, link_to, turn_band, turned_bands }

with test_tabs

fn is_wasdale_with_turned_boats(tab: BrowserTab) -> Bool {
  tab.value("Seed") == "Wasdale"
    and turned_bands(tab) == ["3 Boats"]
    and tab.texts(css(":is(#band-4, #band-8) strong")) == ["Hills", "Path"]
}

test "Undo and Redo in the count leave her seed, her bands and the focus" {
  set_time_limit(120s)
  tab = open_tab("/")
  tab.type("Seed", "Wasdale")
  turn_band(tab, 3)
  tab.click("Stitches around")
  tab.press("up")
  for keys in ["ctrl+z", "ctrl+shift+z"] {
    for _ in 0..5 {
      tab.press(keys)
      expect is_wasdale_with_turned_boats(tab) and tab.is_focused("Stitches around")
    }
  }

  tab.reload()
  expect is_wasdale_with_turned_boats(tab)
}

test "Undo in a number's field leaves a yarn's new name, and takes back her typing there" {
  set_time_limit(120s)
  tab = open_tab("/")
  tab.type("Name of yarn A", "Cream")
  tab.click("Yarn you have")
  tab.click("Meters you have of yarn B")
  tab.press("ctrl+z")
  expect tab.value("Name of yarn A") == "Cream"
  tab.type("Stitches around", "100")
  tab.press("ctrl+z")
  expect tab.value("Stitches around") == "96" and tab.value("Name of yarn A") == "Cream"
  tab.press("ctrl+shift+z")
  expect tab.value("Stitches around") == "100"
}

test "dragging a number toward the seed doesn't let Undo in its field change the seed" {
  set_time_limit(120s)
  tab = open_tab("/")
  tab.press_in("Stitches around", "ctrl+a")
  tab.point_at("Stitches around", 18.0, 16.0)
  tab.pointer_down()
  for x in [120.0, 130.0] { tab.point_at("Seed", x, 16.0) }

  tab.pointer_up()
  seed = tab.value("Seed")
  tab.press_in("Stitches around", "ctrl+z")
  expect tab.value("Seed") == seed
}

fn open_at_120_cm() -> BrowserTab {
  tab = open_tab("/")
  tab.click("Your length")
  enter(tab, "Length in cm", "120")
  tab
}

test "a blank count stops a press too, and says why" {
  set_time_limit(120s)
  tab = open_at_120_cm()
  tab.type("Stitches around", "")
  tab.click("Fit to length")
  expect tab.count(css(".band")) == 17 and tab.value("Stitches around") == "96"
  expect tab.is_visible("That number can't be blank, so it has been put back.")
}

type Detour = mend_it | dismiss_notice | lock_band | click_page

test "once she has done something else after a refusal, one press is enough" {
  set_time_limit(120s)
  tab = open_at_120_cm()
  tab.type("Length in cm", "300")
  match each(Detour.all) {
    :mend_it => {
      for key in ["tab", "shift+tab", "ctrl+a", "1", "2", "1"] { tab.press(key) }
    }
    :dismiss_notice => {
      tab.press("tab")
      tab.click("Dismiss")
    }
    :lock_band => {
      tab.click("Lock band 17")
      expect tab.count(css(".band.locked")) == 1
    }
    :click_page => tab.click(css("h1"))
  }

  tab.click("Fit to length")
  expect tab.count(css(".band")) < 17
}

test "Copy link and New valley act on the press that has her count refused" {
  set_time_limit(120s)
  tab = open_tab("/")
  tab.type("Stitches around", "300")
  expect link_from(tab) == link_to(Design("Eskdale"))
  expect tab.has_text(css("#notices"), "Stitches around") and tab.value("Stitches around") == "96"

  tab.type("Stitches around", "300")
  tab.click("New valley")
  expect tab.value("Seed") != "Eskdale" and tab.value("Stitches around") == "96"
}
