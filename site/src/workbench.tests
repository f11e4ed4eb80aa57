import json
import test_tabs { BrowserTab, css, open_tab, wait }
import ./gauge { Density, OwnGauge }
import ./helpers/browsing { enter, link_to, open_design, pictures, saved_design }
import ./helpers/designs { unusual_design }
import ./helpers/entries { number_entries, running_entries }
import ./yarns { Colorway, Yarn }

with test_tabs

test "the design is still there after a reload" {
  tab = open_tab("/")
  tab.click("Nordic")
  tab.click("Lock band 3")
  tab.click("New valley")
  enter(tab, "Stitches around", "110")
  before = pictures(tab)
  tab.reload()
  expect pictures(tab) == before and tab.attribute("Lock band 3", "aria-pressed") == "true"
}

test "a burst of typing is undone in one step, and each click in its own" {
  tab = open_tab("/")
  first = pictures(tab)
  for seed in ["W", "Wa", "Was"] { tab.type("Seed", seed) }

  typed = pictures(tab)
  tab.click("Folk")
  tab.click("Folk")
  tab.click("Undo")
  expect pictures(tab) == typed
  tab.press("ctrl+z")
  expect pictures(tab) == first and tab.is_disabled("Undo")
  tab.click("Redo")
  tab.type("Seed", "Wasp")
  expect tab.is_disabled("Redo")
  tab.click("Undo")
  expect tab.value("Seed") == "Was"
}

test "two tabs share one design, and neither can undo the other's work" {
  (one, other) = (open_tab("/"), open_tab("/"))
  one.click("Lock band 2")
  other.click("New valley")
  expect pictures(one) == pictures(other) and one.is_disabled("Undo")
  expect other.attribute("Lock band 2", "aria-pressed") == "true"
}

test "a saved design that breaks a rule is set aside" {
  (good, bad) =
    each((`"limit":7`, `"limit":1`), (`"id":3`, `"id":2`), (`"background":"b"`, `"background":"h"`))
  tab = open_tab("/")
  first = pictures(tab)
  tab.click("Folk")
  tab.store(:unsent, "design", tab.stored(:unsent, "design")?.replace(good, bad))
  tab.reload()
  expect pictures(tab) == first
}

test "the page still works when nothing can be saved" {
  tab = open_tab("/")
  tab.set_storage_full(true)
  tab.click("Lock band 17")
  tab.click("Lock band 16")
  expect tab.count(css(".band.locked")) == 2
}

type Control =
  | seed
  | new_valley
  | stitch_count
  | easier_count
  | limit
  | weight
  | swatch_stitches
  | swatch_rounds
  | ball
  | colorway
  | add_yarn
  | remove_yarn
  | recolor
  | rename_yarn
  | amount
  | make_yarn_last
  | length
  | fit_to_length
  | lock
  | unlock

// Uses a control, and makes the one edit that it stands for to `wanted`.
fn use_control(tab: BrowserTab, control: Control, edit wanted: Design) {
  match control {
    :seed => {
      tab.type("Seed", "Mine")
      wanted.reseed("Mine")
    }
    :new_valley => {
      tab.click("New valley")
      wanted.reseed(tab.value("Seed"))
    }
    :stitch_count => {
      enter(tab, "Stitches around", "110")
      wanted.set_stitch_count(110)
    }
    :easier_count => {
      tab.click("Use 42")
      wanted.set_stitch_count(42)
    }
    :limit => {
      tab.type("Longest float", "11")
      wanted.set_limit(11)
    }
    :weight => {
      tab.type("Yarn weight", "Sport")
      wanted.set_weight(:sport)
    }
    :swatch_stitches => {
      enter(tab, "Stitches to 10 cm", "30")
      wanted.set_own_gauge(OwnGauge { ..wanted.own_gauge, stitches: Density.read("30") })
    }
    :swatch_rounds => {
      enter(tab, "Rounds to 10 cm", "")
      wanted.set_own_gauge(OwnGauge { ..wanted.own_gauge, rounds: none })
    }
    :ball => {
      enter(tab, "Meters in a ball", "400")
      wanted.set_own_gauge(OwnGauge { ..wanted.own_gauge, ball_meters: 400 })
    }
    :colorway => {
      tab.click("Harvest")
      wanted.use_basket(Colorway.harvest.basket())
    }
    :add_yarn => {
      tab.click("Add a yarn")
      wanted.add_yarn()
    }
    :remove_yarn => {
      tab.click("Remove yarn D")
      wanted.remove_yarn(:d)
    }
    :recolor => {
      tab.click("Recolor")
      wanted.recolor()
    }
    :rename_yarn => {
      tab.type("Name of yarn C", "Sea")
      wanted.edit_yarn(:c, Yarn { name: "Sea", color: wanted.basket[:c].color })
    }
    :amount => {
      enter(tab, "Meters you have of yarn C", "75")
      wanted.edit_yarn(:c, Yarn { ..wanted.basket[:c], amount: 75 })
    }
    :make_yarn_last => {
      tab.click("Make my yarn last")
      wanted.make_yarn_last()
    }
    :length => {
      enter(tab, "Length in cm", "200")
      wanted.set_length(200)
    }
    :fit_to_length => {
      tab.click("Fit to length")
      wanted.fit_to_length()
    }
    :lock => {
      tab.click("Lock band 4")
      wanted.toggle_lock(12)
    }
    :unlock => {
      tab.click("Lock band 3")
      wanted.toggle_lock(15)
    }
  }
}

test "a control saves its own edit and no other, which Undo and Redo take back and restore" {
  set_time_limit(120s)
  var wanted = unusual_design()
  tab = open_design(wanted)
  use_control(tab, each(Control.all), edit wanted)
  expect saved_design(tab) == wanted and wanted != unusual_design()
  tab.click("Undo")
  expect saved_design(tab) == unusual_design()
  tab.click("Redo")
  expect saved_design(tab) == wanted
}

test "the fields show the settings that were saved" {
  tab = open_design(unusual_design())
  tab.reload()
  expect tab.value("Stitches around") == "43" and tab.value("Yarn weight") == "aran"
  expect tab.value("Longest float") == "5" and tab.texts(css("output")) == ["5 stitches"]
}

test "undoing a yarn's new color leaves its new name" {
  tab = open_design(unusual_design())
  tab.type("Name of yarn C", "Sea")
  tab.type("Color of yarn C", "#112233")
  tab.click("Undo")
  expect tab.value("Name of yarn C") == "Sea" and tab.value("Color of yarn C") == "#35698c"
}

test "Undo brings back a seed that she typed earlier" {
  tab = open_design(unusual_design())
  tab.type("Seed", "Mine")
  tab.click("Pattern")
  tab.type("Seed", "Yours")
  tab.click("Undo")
  expect tab.value("Seed") == "Mine"
}

test "Undo and Redo stop at every entry that she finished, in any field" {
  set_time_limit(120s)
  tab = open_design(unusual_design())
  var designs: List<Design> = [unusual_design()]
  for (field, first, second) in number_entries[..] + running_entries {
    for text in [first, second] {
      tab.type(field, text)
      tab.focus("Copy link")
      designs.push(saved_design(tab))
    }
  }

  for earlier in designs.reversed()[1..] {
    tab.click("Undo")
    expect saved_design(tab) == earlier
  }

  for later in designs[1..] {
    tab.click("Redo")
    expect saved_design(tab) == later
  }
}

// A test can't kill the browser, so this looks for the design in the area that outlasts that.
test "the design is kept where a crash can't take it" {
  tab = open_tab("/")
  tab.type("Seed", "Mine")
  expect tab.stored(:unsent, "design") == json.encode(Design("Mine"))
}

const notice = "Your saved design couldn't be read, so another valley is shown in its place."

test "a saved design that was cut short gets a notice, until she changes something" {
  set_time_limit(120s)
  tab = open_tab("/")
  first = pictures(tab)
  expect not tab.is_visible(notice)
  tab.click("Lock band 2")
  tab.store(:unsent, "design", tab.stored(:unsent, "design")?.first_bytes(200), is_heard: false)
  tab.reload()
  expect pictures(tab) == first and tab.count(css(".locked")) == 0 and tab.is_visible(notice)
  wait(1m)
  expect tab.is_visible(notice)
  tab.click("Lock band 3")
  expect not tab.is_visible(notice)
  tab.reload()
  expect not tab.is_visible(notice)
}

table Save       | text: Text? {
  missing        | none
  sound          | json.encode(unusual_design())
  cut_short      | json.encode(unusual_design()).first_bytes(200)
  against_a_rule | json.encode(unusual_design()).replace(`"limit":5`, `"limit":1`)
}

fn open_saves(latest: Save, earlier: Save = :missing, address: Str = "/") -> BrowserTab {
  tab = open_tab("/")
  tab.store(:unsent, "design", latest.text)
  tab.store(:local, "design", earlier.text)
  tab.close()
  open_tab(address)
}

test "there's a notice just when her newest save can't be read, until she dismisses it" {
  set_time_limit(120s)
  (latest, older) = (each(Save.all), each(Save.missing, Save.sound, Save.cut_short))
  tab = open_saves(latest, older)
  newest = if latest == :missing { older } else { latest }
  expect tab.is_visible(notice) == (newest is :cut_short | :against_a_rule)
  if not tab.is_visible(notice) { return }

  seed = tab.value("Seed")
  tab.click("Dismiss")
  expect not tab.is_visible(notice) and tab.is_disabled("Undo")
  tab.reload()
  expect not tab.is_visible(notice) and tab.value("Seed") == seed
  expect tab.stored(:unsent, "design") == latest.text

  // A later loss gets a notice of its own, once the tab no longer holds her design.
  tab.click("Lock band 1")
  tab.store(:unsent, "design", "")
  expect not tab.is_visible(notice) and tab.attribute("Lock band 1", "aria-pressed") == "true"
  tab.reload()
  expect tab.is_visible(notice)
}

test "the notice is shown even if she arrives by a link, which takes her design's place" {
  set_time_limit(120s)
  tab = open_saves(:cut_short, address: link_to(unusual_design()))
  expect saved_design(tab) == unusual_design() and tab.is_visible(notice)
  tab.click(each("OK", "Lock band 1", "Undo"))
  expect not tab.is_visible(notice)
  tab.store(:unsent, "design", Save.cut_short.text)
  tab.reload()
  expect tab.is_visible(notice)
}

test "the notice goes from every tab, and even when nothing can be saved" {
  set_time_limit(120s)
  (one, other) = (open_saves(:cut_short), open_tab("/"))
  expect one.is_visible(notice) and other.is_visible(notice)
  is_full = each(false, true)
  one.set_storage_full(is_full)
  one.click(each("OK", "Lock band 17"))
  expect not one.is_visible(notice) and other.is_visible(notice) == is_full
}

test "the notice isn't printed, and outlasts whatever doesn't change the design" {
  tab = open_saves(:cut_short)
  for button in ["Pattern", "Black and white", "Dale", "Recolor", "Copy link"] { tab.click(button) }

  tab.set_printing(true)
  expect not tab.is_visible(notice) and tab.is_visible(css("#chart-1"))
  tab.set_printing(false)
  expect tab.is_visible(notice)
}
