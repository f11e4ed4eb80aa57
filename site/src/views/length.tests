import test_tabs { BrowserTab, css, open_tab }
import ../design { Design }
import ../helpers/browsing { enter, link_to, motif_names, saved_bands, saved_yarns }
import ../helpers/designs { sixty_paths }
import ../valley { Look }

with test_tabs

pub fn open_length(locked: [Int] = []) -> BrowserTab {
  tab = open_tab("/")
  tab.click("Your length")
  for number in locked { tab.click("Lock band {number}") }

  tab
}

// She presses the button without entering the length first.
pub fn fit_to(tab: BrowserTab, length_cm: Int) {
  tab.type("Length in cm", "{length_cm}")
  tab.click("Fit to length")
}

// The rounds in a half, as the pattern gives them.
fn printed_rounds(tab: BrowserTab) -> Int {
  tab.click("Pattern")
  (_, rest) = tab.texts(css(".steps li"))[1].cut_text("rounds 1 to ")
  tab.click("Bands")
  rest?.cut('.').0.to_int() else panic("the step has changed")
}

test "180 cm keeps all her bands, one Undo takes it back, and a new gauge doesn't refit it" {
  set_time_limit(120s)
  (tab, first) = (open_length(), Design("Eskdale").bands)
  fit_to(tab, 180)
  longer = saved_bands(tab)
  expect tab.has_text(css(".toasts"), "with {longer.size} bands.")
  expect 231 <= printed_rounds(tab) <= 237 and longer.filter(band => first.has(band)) == first
  names = tab.texts(css(".caption strong"))
  stars = longer.reversed().find(first[16]) else panic("the stars have gone")
  expect names.last() == "Water"
  expect names[..stars].all(name => name is "Stars" | "Clouds" | "Birds" | "Path" | "Fence")

  tab.click("Fit to length")
  expect saved_bands(tab) == longer and tab.has_text(css(".toasts"), "The scarf already fits")
  tab.click("Undo")
  expect saved_bands(tab) == first and tab.value("Length in cm") == "180"

  tab.click("Your swatch")
  enter(tab, "Rounds to 10 cm", "20")
  expect saved_bands(tab) == first and tab.texts(css(".sizes dd"))[0] == "190 cm (75 in)"
  tab.click("Fit to length")
  expect 177 <= printed_rounds(tab) <= 183
}

test "120 cm keeps the water, the stars and her locked sheep" {
  tab = open_length(locked: [6])
  first = saved_bands(tab)
  fit_to(tab, 120)
  left = saved_bands(tab).filter(band => first.has(band))
  expect 153 <= printed_rounds(tab) <= 159 and left.size >= 12
  expect left.has(first[0]) and left.has(first[16]) and left.has(first[5])
  expect tab.texts(css(".locked strong")) == ["Sheep"]
}

test "locked bands of 82 rounds are too long for 60 cm, and are all of 61 cm" {
  set_time_limit(120s)
  tab = open_length(locked: [9, 11, 12, 14, 17])
  first = saved_bands(tab)
  fit_to(tab, 60)
  expect tab.has_text(css(".toasts"), "Your locked bands alone are too long")
    and saved_bands(tab) == first
  fit_to(tab, 61)
  expect saved_bands(tab) == first.filter(band => band.is_locked) and printed_rounds(tab) == 82
}

test "with no length, the button asks for one" {
  tab = open_length()
  tab.click("Fit to length")
  expect tab.is_visible("Give a length first.") and tab.is_disabled("Undo")
}

pub fn length_and_bands(tab: BrowserTab) -> (Text, Int) {
  (tab.texts(css(".sizes dd"))[0], saved_bands(tab).size)
}

test "the first valley gains these four bands at 180 cm, and loses these five at 100 cm" {
  set_time_limit(120s)
  (tab, first) = (open_length(), Design("Eskdale").bands)
  fit_to(tab, 180)
  expect length_and_bands(tab) == ("181 cm (71 in)", 21)
  (longer, names, pairs) = (saved_bands(tab), motif_names(tab), saved_yarns(tab))
  added = List.filled_by(21, at => at).filter(at => not first.has(longer[at]))
  expect added.map(at => "{at + 1} {names[at]} {pairs[at]}")
    == ["2 Trout AC", "8 Deer CA", "14 Fence DC", "20 Birds BD"]

  tab.click("Undo")
  fit_to(tab, 100)
  expect length_and_bands(tab) == ("102 cm (40 in)", 12)
  expect saved_bands(tab) == first.filter(band => not [3, 5, 11, 15, 16].has(band.id + 1))
}

test "sixty locked zigzags leave no place for another band, so they can't reach 250 cm" {
  set_time_limit(120s)
  var design = sixty_paths(0)
  for band in copy design.bands {
    design.restyle(band.id, Look { ..band.look, style: 0 })
    design.toggle_lock(band.id)
  }

  tab = open_tab(link_to(design))
  expect length_and_bands(tab) == ("231 cm (91 in)", 60) and tab.is_disabled("Add a band")
  tab.click("Your length")
  fit_to(tab, 250)
  expect tab.is_visible(
    "Your locked bands leave too few of the 60 places to reach that length, so no band has changed."
  )
  expect saved_bands(tab) == design.bands
}
