import test_tabs { BrowserTab, css, open_tab }
import ../helpers/browsing {
  column, enter, give_amount, open_design, pictures, round_in_words, saved_bands, saved_design,
  saved_yarns, turn_band,
}
import ../helpers/designs { unusual_design }

with test_tabs

pub fn open_amounts() -> BrowserTab {
  tab = open_tab("/")
  tab.click("Yarn you have")
  tab
}

pub fn marks(tab: BrowserTab) -> List<Text> { tab.texts(css(".amounts small")) }

test "the basket marks what's short, and the pattern has her buy just the rest" {
  set_time_limit(120s)
  tab = open_amounts()
  tab.click("Pattern")
  tab.click("Your swatch")
  enter(tab, "Meters in a ball", "100")
  for (yarn, meters) in [("A", "182"), ("B", "127"), ("C", "0"), ("E", "500")] {
    give_amount(tab, yarn, meters)
  }

  expect marks(tab)
    == ["needs 182 m", "101 m short", "145 m short", "needs 132 m", "needs 76 m", "needs 76 m"]
  expect tab.texts(css("summary .danger")) == ["2 short"]
  expect column(tab, "Meters needed") == ["182", "228", "145", "132", "76", "76"]
  expect column(tab, "Meters you have") == ["182", "127", "0", "–", "500", "–"]
  expect column(tab, "Balls to buy") == ["0", "2", "2", "2", "0", "1"]

  give_amount(tab, "B", "128")
  give_amount(tab, "A", "181")
  expect marks(tab)[..2] == ["1 m short", "100 m short"]
  expect column(tab, "Balls to buy") == ["1", "1", "2", "2", "0", "1"]
}

test "the marks follow her other edits, and a yarn that no band uses isn't short" {
  set_time_limit(120s)
  tab = open_amounts()
  give_amount(tab, "B", "230")
  tab.click("Add a yarn")
  give_amount(tab, "G", "0")
  expect marks(tab)[6] == "not used" and tab.count(css(".controls .danger")) == 0
  tab.type("Yarn weight", "Aran")
  expect marks(tab)[1] == "37 m short"
}

test "an amount outlasts a new name or color, and goes with its yarn" {
  set_time_limit(120s)
  tab = open_amounts()
  for yarn in ["C", "D"] { give_amount(tab, yarn, "50") }

  tab.type("Name of yarn C", "Holly")
  tab.type("Color of yarn C", "#112233")
  expect tab.value("Meters you have of yarn C") == "50"
  tab.click("Remove yarn C")
  tab.click("Add a yarn")
  expect tab.value("Meters you have of yarn C") == ""
  expect tab.value("Meters you have of yarn D") == "50"
  tab.click("Dale")
  expect tab.value("Meters you have of yarn D") == ""
}

test "no amount moves a button or a field, and its table fits a phone" {
  set_time_limit(120s)
  tab = open_design(unusual_design())
  tab.resize(each(1400, 360), 2000)
  controls = css(":is(.controls, main) :is(button, input, select, summary)")
  before = tab.bounding_boxes(controls)
  for meters in ["", "9999", "0"] {
    give_amount(tab, "B", meters)
    expect tab.bounding_boxes(controls) == before
  }

  tab.click("Pattern")
  expect not tab.overflows_horizontally(css("html"))
  table = tab.bounding_box(css(".materials"))
  balls = tab.bounding_box(css(".materials th:last-child"))
  expect balls.x + balls.width <= table.x + table.width
}

test "with 170 m of each, her yarn can be made to last, and one Undo takes that back" {
  set_time_limit(120s)
  tab = open_amounts()
  before = pictures(tab)
  letters = ["A", "B", "C", "D", "E", "F"]
  for yarn in letters { give_amount(tab, yarn, "170") }

  expect tab.texts(css(".amounts .danger")) == ["12 m short", "58 m short"]
  tab.click("Make my yarn last")
  after = pictures(tab)
  expect tab.count(css(".amounts .danger")) == 0 and not tab.is_visible("Low contrast")
  changed = after.count(picture => not before.has(picture))
  expect tab.is_visible("Changed {changed} bands. No yarn is short.")
  for at, picture in after { expect picture[0] == before[at][0] }

  for number in [3, 4, 7, 8, 10, 13, 16] { expect after[number - 1] == before[number - 1] }

  tab.click("Make my yarn last")
  expect pictures(tab) == after and tab.is_visible("Changed no bands. No yarn is short.")
  tab.click("Undo")
  expect pictures(tab) == before
  for yarn in letters { expect tab.value("Meters you have of yarn {yarn}") == "170" }
}

test "with none of F, only a locked band keeps it, and the page says what's still short" {
  tab = open_amounts()
  tab.click("Lock band 9")
  first = saved_design(tab)

  // She presses the button without entering the amount first.
  tab.type("Meters you have of yarn F", "0")
  tab.click("Make my yarn last")
  expect tab.is_visible("Changed 5 bands. F is still 30 m short.")
  for at, band in saved_bands(tab) {
    if [4, 7, 10, 13, 16].has(at + 1) {
      expect not band.look.yarns.has(:f)
    } else {
      expect band == first.bands[at]
    }
  }
}

test "once she folds her amounts away they stay so, and the basket still marks what's short" {
  tab = open_amounts()
  give_amount(tab, "B", "230")
  tab.click("Yarn you have")
  tab.type("Yarn weight", "Aran")
  expect not tab.is_visible("Meters you have of yarn B") and tab.is_visible("1 short")
}

test "with 143 m of each, B stays short, and with 145 m no yarn does" {
  set_time_limit(120s)
  (tab, letters) = (open_amounts(), ["A", "B", "C", "D", "E", "F"])
  for yarn in letters { give_amount(tab, yarn, "143") }

  tab.click("Make my yarn last")
  expect tab.is_visible("Changed 4 bands. B is still 5 m short.")
  pairs = saved_yarns(tab)
  expect [1, 5, 14, 17].map(number => pairs[number - 1]).join(" ") == "DB AC FE FE"

  tab.click("Undo")
  for yarn in letters { give_amount(tab, yarn, "145") }

  tab.click("Make my yarn last")
  expect tab.is_visible("Changed 4 bands. No yarn is short.")
}

test "the accents that a turned band gains can leave her short, and show in its words" {
  set_time_limit(120s)
  tab = open_amounts()
  give_amount(tab, "F", "76")
  expect marks(tab)[5] == "needs 76 m"
  turn_band(tab, 9)
  expect marks(tab)[5] == "1 m short"

  tab.type("Longest float", "9")
  expect round_in_words(tab, 120) == "1 C, 5 A, 1 C, 5 A"
  turn_band(tab, 11)
  expect round_in_words(tab, 120) == "1 A, 1 C, 3 A, 1 C, 5 A, 1 C"
}
