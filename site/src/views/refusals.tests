import test_tabs { BrowserTab, css, open_tab }
import ../design { Design }
import ../helpers/browsing { enter, link_from, link_to, pictures }
import ./amounts { marks, open_amounts }
import ./length { fit_to, length_and_bands, open_length }

with test_tabs

test "a press that has her number refused fits nothing, and the next uses the length that's shown" {
  set_time_limit(120s)
  (field, text, is_by_tab) = each(
    ("Length in cm", "300", false),
    ("Length in cm", "182.5", false),
    ("Length in cm", "300", true),
    ("Rounds to 10 cm", "32.3", false),
  )
  tab = open_length()
  tab.click("Your swatch")
  enter(tab, "Length in cm", "120")
  tab.type(field, text)
  if is_by_tab {
    for key in ["tab", "enter"] { tab.press(key) }
  } else {
    tab.click("Fit to length")
  }

  expect length_and_bands(tab) == ("146 cm (58 in)", 17)
  expect tab.has_text(css("#notices"), field) and not tab.screen().contains("The scarf is now")
  tab.click("Fit to length")
  expect length_and_bands(tab) == ("118 cm (46 in)", 13)
    and tab.screen().contains("The scarf is now")
  tab.click("Undo")
  fit_to(tab, 182)
  expect length_and_bands(tab) == ("183 cm (72 in)", 21)
}

test "a press that has her amount refused recolors nothing, and the next uses the one that's shown" {
  set_time_limit(120s)
  (tab, field) = (open_amounts(), "Meters you have of yarn B")
  before = pictures(tab)
  tab.type(field, "100.5")
  tab.click("Make my yarn last")
  expect tab.has_text(css("#notices"), field) and not tab.screen().contains("No yarn is short")

  enter(tab, field, "100")
  tab.type(field, "300.5")
  tab.click("Make my yarn last")
  expect pictures(tab) == before and marks(tab)[1] == "128 m short"
  tab.click("Make my yarn last")
  expect tab.is_visible("Changed 3 bands. No yarn is short.") and marks(tab)[1] == "needs 94 m"
}

fn open_at_120_cm() -> BrowserTab {
  tab = open_length()
  enter(tab, "Length in cm", "120")
  tab
}

test "a blank count stops a press too, and says why" {
  set_time_limit(120s)
  tab = open_at_120_cm()
  tab.type("Stitches around", "")
  tab.click("Fit to length")
  expect tab.count(css(".band")) == 17 and tab.value("Stitches around") == "96"
  expect tab.is_visible("That number can't be blank, so it has been put back.")
}

type Detour = mend_it | dismiss_notice | lock_band | click_page

test "once she has done something else after a refusal, one press is enough" {
  set_time_limit(120s)
  tab = open_at_120_cm()
  tab.type("Length in cm", "300")
  match each(Detour.all) {
    :mend_it => {
      for key in ["tab", "shift+tab", "ctrl+a", "1", "2", "1"] { tab.press(key) }
    }
    :dismiss_notice => {
      tab.press("tab")
      tab.click("Dismiss")
    }
    :lock_band => {
      tab.click("Lock band 17")
      expect tab.count(css(".band.locked")) == 1
    }
    :click_page => tab.click(css("h1"))
  }

  tab.click("Fit to length")
  expect tab.count(css(".band")) < 17
}

test "Copy link and New valley act on the press that has her count refused" {
  set_time_limit(120s)
  tab = open_tab("/")
  tab.type("Stitches around", "300")
  expect link_from(tab) == link_to(Design("Eskdale"))
  expect tab.has_text(css("#notices"), "Stitches around") and tab.value("Stitches around") == "96"

  tab.type("Stitches around", "300")
  tab.click("New valley")
  expect tab.value("Seed") != "Eskdale" and tab.value("Stitches around") == "96"
}
