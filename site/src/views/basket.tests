import test_tabs { BrowserTab, css, open_tab }
import ../design { Design }
import ../helpers/browsing { picture_of, pictures, saved_design, saved_yarns }

with test_tabs

// Counts the bands that have this color, which the page writes with its opacity.
fn uses(tab: BrowserTab, color: Str) -> Int { tab.count(css(".band path[fill='{color}ff']")) }

fn choose_motif_yarn(tab: BrowserTab, number: Int, yarn: Str) {
  tab.click("Edit band {number}")
  tab.type("Motif yarn", yarn)
  tab.press("escape")
}

test "a new color goes wherever that yarn was" {
  tab = open_tab("/")
  before = uses(tab, "#2d5c46")
  tab.type("Color of yarn C", "#112233")
  expect before > 0 and uses(tab, "#112233") == before and uses(tab, "#2d5c46") == 0
}

test "a yarn that's removed leaves the scarf, and Recolor puts one that's added to use" {
  tab = open_tab("/")
  tab.click("Remove yarn C")
  expect uses(tab, "#2d5c46") == 0 and tab.value("Name of yarn D") == "Sky"
  tab.click("Add a yarn")
  expect tab.value("Name of yarn C") == "Plum" and uses(tab, "#68345c") == 0
  tab.click("Recolor")
  expect uses(tab, "#68345c") > 0
  for _ in 0..2 { tab.click("Add a yarn") }

  expect tab.is_disabled("Add a yarn")
}

test "the last two yarns stay" {
  tab = open_tab("/")
  tab.click("Folk")
  tab.click("Remove yarn A")
  expect tab.is_visible("A pattern needs at least two yarns.")
  expect uses(tab, "#f7f0e1") == 17 and uses(tab, "#a82128") == 17
}

test "a locked band holds on to its yarns" {
  tab = open_tab("/")
  tab.click("Folk")
  tab.click("Lock band 3")
  kept = picture_of(tab, 3)
  tab.click("Heather")
  expect picture_of(tab, 3) == kept and tab.value("Name of yarn C") == "Moss"
  expect tab.is_visible("The yarns of your locked bands have stayed in the basket.")

  before = pictures(tab)
  tab.click("Remove yarn B")
  expect tab.is_visible("Yarn B is in a locked band. Unlock that first.")
    and pictures(tab) == before
}

test "Recolor takes back a choice of yarn, unless its band is locked" {
  tab = open_tab("/")
  first = pictures(tab)
  for number in [3, 4] { choose_motif_yarn(tab, number, "B · Midnight") }

  tab.click("Lock band 3")
  kept = picture_of(tab, 3)
  expect kept != first[2] and picture_of(tab, 4) != first[3]
  for is_repeated in [false, true] {
    tab.click("Recolor")
    expect pictures(tab) == first[..2] + [kept] + first[3..]
    expect tab.is_visible("Recoloring found nothing to change.") == is_repeated
  }
}

test "a new yarn changes no band until Recolor, which one Undo takes back" {
  tab = open_tab("/")
  choose_motif_yarn(tab, 3, "B · Midnight")
  before = pictures(tab)
  tab.click("Add a yarn")
  expect tab.value("Name of yarn G") == "Plum" and pictures(tab) == before
  tab.click("Pattern")
  expect tab.texts(css(".materials .yarn"))
    == ["A Fleece", "B Midnight", "C Pine", "D Sky", "E Gorse", "F Rowan"]

  tab.click("Bands")
  tab.click("Lock band 3")
  tab.click("Recolor")
  pairs = saved_yarns(tab)
  expect pairs[2] == "BD" and pairs[6] == pairs[15] == "EG"
  tab.click("Undo")
  expect pictures(tab) == before and tab.attribute("Lock band 3", "aria-pressed") == "true"
}

test "removing F recolors its six bands, and leaves the other eleven" {
  tab = open_tab("/")
  tab.click("Remove yarn F")
  after = saved_design(tab)
  for at, band in Design("Eskdale").bands {
    if [4, 7, 9, 10, 13, 16].has(at + 1) {
      look = after.bands[at].look
      expect look.motif == band.look.motif and look.style == band.look.style
      expect look.yarns.is_in(after.basket) and after.basket.keys() == [:a, :b, :c, :d, :e]
    } else {
      expect after.bands[at] == band
    }
  }
}

test "the bands that lose F get these yarns, and Recolor then gives these" {
  tab = open_tab("/")
  tab.click("Remove yarn F")
  pairs = saved_yarns(tab)
  expect [4, 7, 9, 10, 13, 16].map(number => pairs[number - 1]).join(" ") == "CA EB BA EC EC BD"
  tab.click("Recolor")
  expect saved_yarns(tab).join(" ") == "AB AC CA EC CA DC CD CA BE EB BD CA DB BD AC EB EB"
}
