import test_tabs { css, open_tab }
import ./design { Design }
import ./helpers/browsing { column, enter, picture_of, pictures, saved_design }

with test_tabs

test "README.md's example runs as shown" {
  set_time_limit(120s)
  tab = open_tab("/")
  tab.type("Seed", "Wasdale")
  tab.type("Stitches around", "120")
  tab.click("Your length")
  tab.type("Length in cm", "180")
  tab.click("Fit to length")
  expect tab.is_visible("The scarf is now 178 cm (70 in), with 22 bands.")
  tab.click("Pattern")
  expect tab.has_text(css(".steps"), "With B, cast on 120 stitches.")
  expect ["Yarn", "Meters", "Balls"].map(heading => column(tab, heading)[1])
    == ["B Midnight", "287", "3"]
}

test "the same seed brings back the same valley" {
  tab = open_tab("/")
  (seed, first) = (tab.value("Seed"), pictures(tab))
  tab.click("New valley")
  expect tab.value("Seed") != seed and pictures(tab) != first
  tab.type("Seed", seed)
  expect pictures(tab) == first
}

test "a space after the seed leaves her deer, and a letter regrows them" {
  tab = open_tab("/")
  tab.click("Edit band 2")
  tab.type("Motif", "Deer")
  tab.press("escape")
  before = pictures(tab)
  tab.press_in("Seed", "end")
  for (key, seed) in [("space", "Eskdale "), ("backspace", "Eskdale")] {
    tab.press(key)
    expect tab.value("Seed") == seed and tab.texts(css("#band-2 strong")) == ["Deer"]
    expect pictures(tab) == before
  }

  tab.press("s")
  expect saved_design(tab) == Design("Eskdales")
}

test "a locked band outlasts new valleys, until it's unlocked" {
  tab = open_tab("/")
  kept = picture_of(tab, 5)
  tab.click("Lock band 5")
  for _ in 0..3 {
    tab.click("New valley")
    expect picture_of(tab, 5) == kept
  }

  tab.click("Lock band 5")
  tab.type("Seed", "Wasdale")
  expect picture_of(tab, 5) != kept
}

test "every repeat on show multiplies up to the stitch count, even in a locked band" {
  tab = open_tab("/")
  tab.click("Lock band 2")
  for count in [32, 97, 110, 240] {
    enter(tab, "Stitches around", "{count}")
    captions = tab.texts(css(".caption small"))
    expect captions.size == 17
    for caption in captions {
      [repeats, _, width, _] = caption.split(' ').list() else panic("the caption has changed")
      expect (repeats.to_int() else 0) * (width.to_int() else 0) == count
    }
  }
}

test "every view fits a phone, even with the widest charts" {
  tab = open_tab("/")
  tab.resize(360, 740)
  enter(tab, "Stitches around", "239")
  for name in ["Bands", "Floats", "Pattern"] {
    tab.click(name)
    expect not tab.overflows_horizontally(css("html"))
  }
}

test "random use doesn't break the page" {
  set_time_limit(180s)
  open_tab("/").run_random_steps(60)
}
