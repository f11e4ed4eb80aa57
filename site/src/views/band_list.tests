import test_tabs { css, open_tab }
import ../helpers/browsing { open_design, pictures, saved_design }
import ../helpers/designs { unusual_design }

with test_tabs

test "trying another motif changes that band alone" {
  tab = open_tab("/")
  before = pictures(tab)
  tab.click("Another motif for band 5")
  for at, picture in pictures(tab) { expect (picture == before[at]) == (at != 4) }
}

test "a locked band can't be tried again or edited" {
  tab = open_tab("/")
  tab.click("Lock band 5")
  expect tab.is_disabled("Another motif for band 5") and tab.is_disabled("Edit band 5")
  expect tab.is_enabled("Edit band 6")
}

test "a band is removed from the middle, and added at the top" {
  tab = open_tab("/")
  before = pictures(tab)
  tab.click("Edit band 2")
  tab.click("Remove this band")
  expect pictures(tab) == before[..1] + before[2..]
  tab.click("Add a band")
  expect pictures(tab).size == 17 and pictures(tab)[..16] == before[..1] + before[2..]
}

test "a band is moved up by the keys" {
  tab = open_tab("/")
  before = pictures(tab)
  tab.press_in(css("li:has(#band-1) > button"), "space")
  tab.press("up")
  tab.press("space")
  expect pictures(tab) == [before[1], before[0]] + before[2..]
}

test "a band is dragged, and a move that's abandoned changes nothing" {
  tab = open_tab("/")
  before = pictures(tab)
  tab.press_in(css("li:has(#band-17) > button"), "space")
  tab.press("down")
  tab.press("escape")
  expect pictures(tab) == before
  tab.drag(css("#band-16 .frame"), css("#band-17 .frame"))
  expect pictures(tab) == before[..15] + [before[16], before[15]]
}

test "a drag that starts in a band's form doesn't move the band" {
  tab = open_design(unusual_design())
  tab.resize(1400, 1000)
  tab.click("Edit band 5")
  tab.point_at(css(each("#band-5 [role=dialog]", "#band-5 label:first-child")), 8.0, 8.0)
  tab.pointer_down()
  for number in [4, 3, 2] { tab.point_at(css("#band-{number}"), 20.0, 20.0) }

  tab.pointer_up()
  expect saved_design(tab) == unusual_design()

  // A press on another band's buttons still closes the form.
  tab.press("escape")
  tab.click("Edit band 4")
  expect tab.is_visible("Remove this band")
  tab.click("Lock band 5")
  expect not tab.is_visible("Remove this band")
}

test "each band shows the number that its chart has, on a phone too" {
  tab = open_design(unusual_design())
  names = tab.texts(css(".caption strong"))
  tab.resize(each(1400, 360), 1000)
  numbers = tab.texts(css(".band .ordinal"))
  expect numbers == ["5", "4", "3", "2", "1"] and tab.is_visible(css("#band-1 .ordinal"))
  tab.click("Pattern")
  expect tab.texts(css(".chart h4")).reversed()
    == List.filled_by(5, at => "{numbers[at]}. {names[at]}")
}
