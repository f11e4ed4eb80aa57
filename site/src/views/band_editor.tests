import random
import test_tabs { BrowserTab, css, open_tab }
import ../helpers/browsing {
  enter, give_amount, open_design, open_one_band, open_with_limit, picture_of, round_in_words,
  saved_bands, saved_design, turn_band, turned_bands,
}
import ../helpers/designs { unusual_design }

with test_tabs

test "a band takes the motif and the yarns that are chosen, and never one yarn twice" {
  tab = open_tab("/")
  tab.click("Edit band 2")
  tab.type("Motif", "Deer")
  tab.type("Motif yarn", "F · Rowan")
  tab.type("Background yarn", "A · Fleece")
  expect tab.texts(css("#band-2 strong")) == ["Deer"]
  expect picture_of(tab, 2)[1..] == [some("#a8402fff"), some("#f5eedcff")]
  tab.type("Background yarn", "F · Rowan")
  expect picture_of(tab, 2)[1..] == [some("#f5eedcff"), some("#a8402fff")]
}

test "two yarns that are too alike get a warning" {
  tab = open_tab("/")
  expect not tab.is_visible("Low contrast")
  tab.click("Edit band 2")
  tab.type("Motif yarn", "D · Sky")
  tab.type("Background yarn", "E · Gorse")
  expect tab.is_visible("Low contrast")
}

test "another style redraws the motif, here with a lamb that needs a wider repeat" {
  tab = open_one_band(:sheep)
  expect tab.texts(css(".caption small")) == ["6 × 16 sts"]
  tab.click("Edit band 1")
  tab.click("Ewe and lamb")
  expect tab.texts(css(".caption small")) == ["4 × 24 sts"]
  expect tab.is_disabled("Remove this band")
}

test "every style has a name of its own, which picks it and fits a phone" {
  set_time_limit(120s)
  tab = open_one_band(:sheep)
  tab.resize(360, 740)
  tab.click("Edit band 1")
  for motif in Motif.all {
    tab.type("Motif", motif.label)
    expect not tab.overflows_horizontally(css("#band-1 :is([role=dialog], .segmented)"))
    for at, style in motif.styles() {
      tab.click(css(".segmented button", text: style.label))
      expect saved_bands(tab)[0].look.style == u8(at)
    }
  }
}

test "a band's controls find it by its id, and change nothing else in the design" {
  set_time_limit(120s)
  var wanted = unusual_design()
  tab = open_design(wanted)
  tab.click("Another motif for band 4")
  tab.click("Edit band 4")
  tab.type("Motif", "Fir trees")
  tab.click("Spruce and sapling")
  tab.type("Motif yarn", "E · Lingonberry")
  tab.type("Background yarn", "D · Ice")
  tab.press("escape")
  wanted.restyle(12, Look { motif: :firs, style: 3, yarns: Pair { motif: :e, background: :d } })
  expect saved_design(tab) == wanted

  tab.click("Add a band")
  tab.click("Edit band 6")
  tab.click("Remove this band")
  expect saved_design(tab) == wanted

  tab.press_in(css("li:has(#band-1) > button"), "space")
  tab.press("up")
  tab.press("space")
  wanted.move_band(13, 1)
  expect saved_design(tab) == wanted
}

// Round 28 is in the hares.
test "the hares stay turned through a new count, yarn, basket, limit and style" {
  set_time_limit(120s)
  tab = open_with_limit(9)
  turn_band(tab, 3)
  enter(tab, "Stitches around", "100")
  expect tab.texts(css("#band-3 small")) == ["10 × 10 sts"]
  expect round_in_words(tab, 28) == "2 C, 1 D, 1 C, 6 D"

  enter(tab, "Stitches around", "96")
  tab.click("Edit band 3")
  tab.type("Background yarn", "A · Fleece")
  tab.press("escape")
  expect round_in_words(tab, 28) == "1 A, 2 C, 1 A, 1 C, 7 A"
  for button in ["Recolor", "Nordic"] {
    tab.click(button)
    expect turned_bands(tab) == ["3 Hares"]
  }

  tab.type("Longest float", "5")
  tab.click("Edit band 3")
  tab.click("Hare and tulip")
  expect turned_bands(tab) == ["3 Hares"] and tab.is_checked("Face the other way")
}

test "a new seed leaves just the locked band turned, and its switch is out of reach" {
  tab = open_with_limit(9)
  for number in [3, 6] { turn_band(tab, number) }

  hares = picture_of(tab, 3)
  tab.click("Lock band 3")
  tab.type("Seed", "Wasdale")
  expect turned_bands(tab) == ["3 Hares"] and picture_of(tab, 3) == hares
  expect tab.is_disabled("Edit band 3") and not tab.is_visible("Face the other way")
}

test "the switch is disabled if Undo locks the band while its form is open" {
  tab = open_with_limit(9)
  for _ in 0..2 { tab.click("Lock band 3") }

  tab.click("Edit band 3")
  tab.press_in("Face the other way", "ctrl+z")
  expect tab.is_disabled("Face the other way")
}

test "each press of the switch is one step of Undo, and the switch follows it" {
  tab = open_with_limit(9)
  tab.click("Edit band 3")
  for _ in 0..3 { tab.click("Face the other way") }

  for is_turned in [false, true, false] {
    tab.press_in("Face the other way", "ctrl+z")
    expect tab.is_checked("Face the other way") == is_turned
    expect turned_bands(tab).has("3 Hares") == is_turned
  }
}

test "another motif clears the switch, in the same step of Undo" {
  tab = open_with_limit(9)
  for number in [3, 6] { turn_band(tab, number) }

  tab.click("Another motif for band 3")
  tab.click("Edit band 6")
  tab.type("Motif", "Deer")
  expect turned_bands(tab).is_empty() and not tab.is_checked("Face the other way")
  tab.press("escape")
  for _ in 0..2 { tab.click("Undo") }

  expect turned_bands(tab) == ["3 Hares", "6 Sheep"]
}

// The motif and the style that the form shows, and whether the band is turned.
fn motif_shown(tab: BrowserTab) -> (Text, Text, Bool) {
  pressed = tab.texts(css(".segmented [aria-pressed=true]"))
  (tab.value("Motif"), pressed.join(""), tab.is_checked("Face the other way"))
}

test "arrowing through the motifs and back resets the style and the turn, in two steps of Undo" {
  set_time_limit(120s)
  tab = open_tab("/")
  turn_band(tab, 6)
  tab.click("Edit band 6")
  for key in ["down", "up"] { tab.press_in("Motif", key) }

  expect motif_shown(tab) == ("sheep", "Ewe from the front", false)
  for _ in 0..2 { tab.press("ctrl+z") }

  expect motif_shown(tab) == ("sheep", "Ewe and lamb", true)
}

test "the hares stay turned when she fits the length and makes her yarn last" {
  set_time_limit(120s)
  tab = open_with_limit(9)
  turn_band(tab, 3)
  tab.click("Your length")
  enter(tab, "Length in cm", "180")
  tab.click("Fit to length")
  fitted = saved_design(tab)
  at = fitted.bands.find_where(band => band.id == 2) else panic("the hares have gone")
  expect fitted.bands.size > 17 and turned_bands(tab) == ["{at + 1} Hares"]

  tab.click("Yarn you have")
  give_amount(tab, "D", "0")
  tab.click("Make my yarn last")
  expect not saved_bands(tab)[at].look.yarns.has(:d)
  expect turned_bands(tab) == ["{at + 1} Hares"]
}

test "the switch finds a band by its id, and a phone still says that it's turned" {
  tab = open_with_limit(9)
  tab.click("Edit band 1")
  tab.click("Remove this band")
  tab.resize(360, 740)
  turn_band(tab, 2)
  expect saved_bands(tab).filter(band => band.is_turned).map(band => band.id) == [2]
  expect tab.is_visible(css("#band-2 .turned")) and not tab.overflows_horizontally(css("html"))
}

// The motif's yarn and the background's, as in "AB".
fn yarns_shown(tab: BrowserTab) -> Text {
  "{tab.value("Motif yarn")}{tab.value("Background yarn")}".upper_ascii()
}

test "arrowing past a band's other yarn leaves that yarn alone" {
  (number, list, presses, before, after) = each(
    (1, "Motif yarn", 3, "AB", "DB"),
    (3, "Motif yarn", 2, "CD", "ED"),
    (5, "Background yarn", 2, "CA", "AC"),
    (5, "Background yarn", 3, "CA", "CD"),
  )
  tab = open_tab("/")
  tab.click("Edit band {number}")
  expect yarns_shown(tab) == before
  for _ in 0..presses { tab.press_in(list, "down") }

  expect yarns_shown(tab) == after
}

test "each yarn that the arrows pass is a step of Undo" {
  set_time_limit(120s)
  tab = open_tab("/")
  tab.click("Edit band 1")
  for _ in 0..3 { tab.press_in("Motif yarn", "down") }

  expect yarns_shown(tab) == "DB"
  for earlier in ["CB", "BA", "AB"] {
    tab.press("ctrl+z")
    expect yarns_shown(tab) == earlier
  }
}

test "picking a band's other yarn swaps the two, and the next pick goes on from there" {
  tab = open_tab("/")
  tab.click("Edit band 2")
  for (yarn, after) in [("B · Midnight", "BA"), ("C · Pine", "CA")] {
    tab.type("Motif yarn", yarn)
    expect yarns_shown(tab) == after
  }
}

table YarnList | label: Str {
  motif        | "Motif yarn"
  background   | "Background yarn"
}

type Arrow = up | down | home | end
type YarnNumber = Int where 0 <= it < 6
type Move = arrow(Arrow) | pick(YarnNumber) | other_list | leave | undo

// The yarn in this list, and the band's other one, as places in the basket.
fn places(tab: BrowserTab, list: YarnList) -> (Int, Int) {
  shown = yarns_shown(tab)
  (Int(shown[Int(list)] - 'A'), Int(shown[1 - Int(list)] - 'A'))
}

fn check_moves(take list: YarnList, moves: [Move]) {
  tab = open_one_band(:path)
  tab.click("Edit band 1")
  names = ["A · Fleece", "B · Midnight", "C · Pine", "D · Sky", "E · Gorse", "F · Rowan"]
  var start = places(tab, list)
  for move in moves {
    (own, other) = places(tab, list)
    match move {
      :arrow(key) => {
        tab.press_in(list.label, key.name)
        last = [max(own - 1, 0), min(own + 1, 5), 0, 5][Int(key)]
        expect places(tab, list) == (last, if last == start.1 { start.0 } else { start.1 })
        continue
      }
      :pick(yarn) => {
        if yarn == own { continue }
        tab.type(list.label, names[yarn])
        expect places(tab, list) == (yarn, if yarn == other { own } else { other })
      }
      :other_list => {
        list = YarnList.all[1 - Int(list)]
        tab.focus(list.label)
      }
      :leave => tab.focus("Motif")
      :undo => tab.press_in(list.label, "ctrl+z")
    }

    start = places(tab, list)
  }
}

// A step on the page is slow, so this draws one long run for each list, and not hundreds.
test "arrows give what picking their last yarn would, whatever she did before" {
  set_time_limit(300s)
  list = each(YarnList.all)
  var rng = random.new(1 + u64(Int(list)))
  others = [Move.other_list, :leave, :undo, :undo]
  moves = List.filled_by(200, _ => match rng.below(4) {
    0 => others[rng.below(others.size)]
    1 => :pick(rng.below(6))
    else => :arrow(Arrow.all[rng.below(4)])
  })

  check_moves(list, moves)
}

test "a swap that she stopped on stays, and one that she only passed doesn't" {
  set_time_limit(120s)
  stop = each(Move.arrow(:home), :pick(3), :other_list, :leave, :undo)

  // The band is C on A, so Home swaps them.
  check_moves(:motif, [:arrow(:home), stop, :arrow(:down), :arrow(:end)])
}
