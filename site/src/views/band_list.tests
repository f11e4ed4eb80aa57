import test_tabs { css, open_tab }
import ../helpers/browsing {
  open_design, open_one_band, picture_of, pictures, saved_bands, saved_design,
}
import ../helpers/designs { unusual_design }
import ../motifs { Motif }
import ../valley { Look }
import ../yarns { Pair }

with test_tabs

test "trying another motif changes that band alone" {
  tab = open_tab("/")
  before = pictures(tab)
  tab.click("Another motif for band 5")
  for at, picture in pictures(tab) { expect (picture == before[at]) == (at != 4) }
}

test "a locked band can't be tried again or edited" {
  tab = open_tab("/")
  tab.click("Lock band 5")
  expect tab.is_disabled("Another motif for band 5") and tab.is_disabled("Edit band 5")
  expect tab.is_enabled("Edit band 6")
}

test "a band takes the motif and the yarns that are chosen, and never one yarn twice" {
  tab = open_tab("/")
  tab.click("Edit band 2")
  tab.type("Motif", "Deer")
  tab.type("Motif yarn", "F · Rowan")
  tab.type("Background yarn", "A · Fleece")
  expect tab.texts(css("#band-2 strong")) == ["Deer"]
  expect picture_of(tab, 2)[1..] == [some("#a8402fff"), some("#f5eedcff")]
  tab.type("Background yarn", "F · Rowan")
  expect picture_of(tab, 2)[1..] == [some("#f5eedcff"), some("#a8402fff")]
}

test "two yarns that are too alike get a warning" {
  tab = open_tab("/")
  expect not tab.is_visible("Low contrast")
  tab.click("Edit band 2")
  tab.type("Motif yarn", "D · Sky")
  tab.type("Background yarn", "E · Gorse")
  expect tab.is_visible("Low contrast")
}

test "a band is removed from the middle, and added at the top" {
  tab = open_tab("/")
  before = pictures(tab)
  tab.click("Edit band 2")
  tab.click("Remove this band")
  expect pictures(tab) == before[..1] + before[2..]
  tab.click("Add a band")
  expect pictures(tab).size == 17 and pictures(tab)[..16] == before[..1] + before[2..]
}

test "a band is moved up by the keys" {
  tab = open_tab("/")
  before = pictures(tab)
  tab.press_in(css("li:has(#band-1) > button"), "space")
  tab.press("up")
  tab.press("space")
  expect pictures(tab) == [before[1], before[0]] + before[2..]
}

test "a band is dragged, and a move that's abandoned changes nothing" {
  tab = open_tab("/")
  before = pictures(tab)
  tab.press_in(css("li:has(#band-17) > button"), "space")
  tab.press("down")
  tab.press("escape")
  expect pictures(tab) == before
  tab.drag(css("#band-16 .frame"), css("#band-17 .frame"))
  expect pictures(tab) == before[..15] + [before[16], before[15]]
}

test "another style redraws the motif, here with a lamb that needs a wider repeat" {
  tab = open_one_band(:sheep)
  expect tab.texts(css(".caption small")) == ["6 × 16 sts"]
  tab.click("Edit band 1")
  tab.click("Ewe and lamb")
  expect tab.texts(css(".caption small")) == ["4 × 24 sts"]
  expect tab.is_disabled("Remove this band")
}

test "every style has a name of its own, which picks it and fits a phone" {
  set_time_limit(120s)
  tab = open_one_band(:sheep)
  tab.resize(360, 740)
  tab.click("Edit band 1")
  for motif in Motif.all {
    tab.type("Motif", motif.label)
    expect not tab.overflows_horizontally(css("#band-1 :is([role=dialog], .segmented)"))
    for way, style in motif.styles() {
      tab.click(css(".segmented button", text: style.label))
      expect saved_bands(tab)[0].look.way == u8(way)
    }
  }
}

test "a band's controls find it by its id, and change nothing else in the design" {
  set_time_limit(120s)
  var wanted = unusual_design()
  tab = open_design(wanted)
  tab.click("Another motif for band 4")
  tab.click("Edit band 4")
  tab.type("Motif", "Fir trees")
  tab.click("Spruce and sapling")
  tab.type("Motif yarn", "E · Lingonberry")
  tab.type("Background yarn", "D · Ice")
  tab.press("escape")
  wanted.restyle(12, Look { motif: :firs, way: 3, yarns: Pair { motif: :e, background: :d } })
  expect saved_design(tab) == wanted

  tab.click("Add a band")
  tab.click("Edit band 6")
  tab.click("Remove this band")
  expect saved_design(tab) == wanted

  tab.press_in(css("li:has(#band-1) > button"), "space")
  tab.press("up")
  tab.press("space")
  wanted.move_band(13, 1)
  expect saved_design(tab) == wanted
}

test "a drag that starts in a band's form doesn't move the band" {
  tab = open_design(unusual_design())
  tab.resize(1400, 1000)
  tab.click("Edit band 5")
  tab.point_at(css(each("#band-5 [role=dialog]", "#band-5 label:first-child")), 8.0, 8.0)
  tab.pointer_down()
  for number in [4, 3, 2] { tab.point_at(css("#band-{number}"), 20.0, 20.0) }

  tab.pointer_up()
  expect saved_design(tab) == unusual_design()

  // A press on another band's buttons still closes the form.
  tab.press("escape")
  tab.click("Edit band 4")
  expect tab.is_visible("Remove this band")
  tab.click("Lock band 5")
  expect not tab.is_visible("Remove this band")
}

test "each band shows the number that its chart has, on a phone too" {
  tab = open_design(unusual_design())
  names = tab.texts(css(".caption strong"))
  tab.resize(each(1400, 360), 1000)
  numbers = tab.texts(css(".band .ordinal"))
  expect numbers == ["5", "4", "3", "2", "1"] and tab.is_visible(css("#band-1 .ordinal"))
  tab.click("Pattern")
  expect tab.texts(css(".chart h4")).reversed()
    == List.filled_by(5, at => "{numbers[at]}. {names[at]}")
}
