import test_tabs { BrowserTab, open_tab }
import ./gauge { Density, OwnGauge }
import ./helpers/browsing { enter, open_design, pictures, saved_design }
import ./helpers/designs { unusual_design }
import ./helpers/entries { number_entries, running_entries }
import ./yarns { Colorway, Yarn }

with test_tabs

test "a burst of typing is undone in one step, and each click in its own" {
  tab = open_tab("/")
  first = pictures(tab)
  for seed in ["W", "Wa", "Was"] { tab.type("Seed", seed) }

  typed = pictures(tab)
  tab.click("Folk")
  tab.click("Folk")
  tab.click("Undo")
  expect pictures(tab) == typed
  tab.press("ctrl+z")
  expect pictures(tab) == first and tab.is_disabled("Undo")
  tab.click("Redo")
  tab.type("Seed", "Wasp")
  expect tab.is_disabled("Redo")
  tab.click("Undo")
  expect tab.value("Seed") == "Was"
}

test "two tabs share one design, and neither can undo the other's work" {
  (one, other) = (open_tab("/"), open_tab("/"))
  one.click("Lock band 2")
  other.click("New valley")
  expect pictures(one) == pictures(other) and one.is_disabled("Undo")
  expect other.attribute("Lock band 2", "aria-pressed") == "true"
}

type Control =
  | seed
  | new_valley
  | stitch_count
  | easier_count
  | limit
  | weight
  | swatch_stitches
  | swatch_rounds
  | ball
  | colorway
  | add_yarn
  | remove_yarn
  | recolor
  | rename_yarn
  | amount
  | make_yarn_last
  | length
  | fit_to_length
  | lock
  | unlock

// Uses a control, and makes the one edit that it stands for to `wanted`.
fn use_control(tab: BrowserTab, control: Control, edit wanted: Design) {
  match control {
    :seed => {
      tab.type("Seed", "Mine")
      wanted.reseed("Mine")
    }
    :new_valley => {
      tab.click("New valley")
      wanted.reseed(tab.value("Seed"))
    }
    :stitch_count => {
      enter(tab, "Stitches around", "110")
      wanted.set_stitch_count(110)
    }
    :easier_count => {
      tab.click("Use 42")
      wanted.set_stitch_count(42)
    }
    :limit => {
      tab.type("Longest float", "11")
      wanted.set_limit(11)
    }
    :weight => {
      tab.type("Yarn weight", "Sport")
      wanted.set_weight(:sport)
    }
    :swatch_stitches => {
      enter(tab, "Stitches to 10 cm", "30")
      wanted.set_own_gauge(OwnGauge { ..wanted.own_gauge, stitches: Density.read("30") })
    }
    :swatch_rounds => {
      enter(tab, "Rounds to 10 cm", "")
      wanted.set_own_gauge(OwnGauge { ..wanted.own_gauge, rounds: none })
    }
    :ball => {
      enter(tab, "Meters in a ball", "400")
      wanted.set_own_gauge(OwnGauge { ..wanted.own_gauge, ball_meters: 400 })
    }
    :colorway => {
      tab.click("Harvest")
      wanted.use_basket(Colorway.harvest.basket())
    }
    :add_yarn => {
      tab.click("Add a yarn")
      wanted.add_yarn()
    }
    :remove_yarn => {
      tab.click("Remove yarn D")
      wanted.remove_yarn(:d)
    }
    :recolor => {
      tab.click("Recolor")
      wanted.recolor()
    }
    :rename_yarn => {
      tab.type("Name of yarn C", "Sea")
      wanted.edit_yarn(:c, Yarn { name: "Sea", color: wanted.basket[:c].color })
    }
    :amount => {
      enter(tab, "Meters you have of yarn C", "75")
      wanted.edit_yarn(:c, Yarn { ..wanted.basket[:c], amount: 75 })
    }
    :make_yarn_last => {
      tab.click("Make my yarn last")
      wanted.make_yarn_last()
    }
    :length => {
      enter(tab, "Length in cm", "200")
      wanted.set_length(200)
    }
    :fit_to_length => {
      tab.click("Fit to length")
      wanted.fit_to_length()
    }
    :lock => {
      tab.click("Lock band 4")
      wanted.toggle_lock(12)
    }
    :unlock => {
      tab.click("Lock band 3")
      wanted.toggle_lock(15)
    }
  }
}

test "a control saves its own edit and no other, which Undo and Redo take back and restore" {
  set_time_limit(120s)
  var wanted = unusual_design()
  tab = open_design(wanted)
  use_control(tab, each(Control.all), edit wanted)
  expect saved_design(tab) == wanted and wanted != unusual_design()
  tab.click("Undo")
  expect saved_design(tab) == unusual_design()
  tab.click("Redo")
  expect saved_design(tab) == wanted
}

test "undoing a yarn's new color leaves its new name" {
  tab = open_design(unusual_design())
  tab.type("Name of yarn C", "Sea")
  tab.type("Color of yarn C", "#112233")
  tab.click("Undo")
  expect tab.value("Name of yarn C") == "Sea" and tab.value("Color of yarn C") == "#35698c"
}

test "Undo brings back a seed that she typed earlier" {
  tab = open_design(unusual_design())
  tab.type("Seed", "Mine")
  tab.click("Pattern")
  tab.type("Seed", "Yours")
  tab.click("Undo")
  expect tab.value("Seed") == "Mine"
}

test "Undo and Redo stop at every entry that she finished, in any field" {
  set_time_limit(120s)
  tab = open_design(unusual_design())
  var designs: List<Design> = [unusual_design()]
  for (field, first, second) in number_entries[..] + running_entries {
    for text in [first, second] {
      tab.type(field, text)
      tab.focus("Copy link")
      designs.push(saved_design(tab))
    }
  }

  for earlier in designs.reversed()[1..] {
    tab.click("Undo")
    expect saved_design(tab) == earlier
  }

  for later in designs[1..] {
    tab.click("Redo")
    expect saved_design(tab) == later
  }
}
