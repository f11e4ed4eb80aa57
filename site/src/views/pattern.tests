import test_tabs { BrowserTab, css, open_tab }
import ../design { Design }
import ../gauge { Density, OwnGauge }
import ../helpers/browsing { enter, open_design, open_one_band }
import ../valley { Look }
import ../yarns { Colorway, Letter, Pair }

with test_tabs

// Leaves one band: a plain round, three rounds of a zigzag in 1, 2 and 1 of every 4 stitches, and
// another plain round.
fn open_zigzag() -> BrowserTab {
  tab = open_one_band(:path)
  enter(tab, "Stitches around", "240")
  tab.type("Yarn weight", "Aran")
  tab.click("Pattern")
  tab
}

// In each half, at 5 mm a stitch, A knits 960 and passes 240, which is 20.4 m. Its tails, its
// cast-on and 30 tassels make that 55.5 m, and the one graft takes 5.1 m.
// C knits 240 and passes 480, which is 7.5 m with its tails.
test "the pattern's figures match those worked out by hand" {
  tab = open_zigzag()
  expect tab.texts(css(".materials td")) == [
    "A Fleece", "1,920", "128", "140", "2",
    "C Pine", "480", "17", "19", "1",
  ]
  expect tab.texts(css(".facts dd")) == [
    "60 cm (24 in)",
    "5 cm (2 in)",
    "Aran, on about 5 mm needles",
    "20 sts and 22 rounds to 10 cm",
  ]
  expect tab.texts(css(".sizes dd")) == ["5 cm (2 in)", "60 cm (24 in)", "about 145 m"]
  expect tab.has_text(css(".steps"), "With A, cast on 240 stitches")
  expect tab.has_text(css(".steps"), "rounds 1 to 5.")
  expect tab.has_text(css(".steps"), "Leave a 15 cm tail")
  expect tab.has_text(css(".steps"), "with 30 tassels of A, each of four 25 cm strands")
  expect tab.attribute(css(".materials tbody tr:last-child rect"), "fill") == "#2d5c46ff"
}

test "it's the pattern that's printed, whichever tab is open" {
  tab = open_tab("/")
  tab.click(each("Bands", "Floats"))
  expect tab.is_visible("New valley") and not tab.is_visible(css("#chart-1"))
  tab.set_printing(true)
  expect tab.is_visible(css("#chart-1")) and tab.is_visible(css(".materials"))
  expect not tab.is_visible("New valley") and not tab.is_visible(css("#band-1, #floats-1"))
}

test "a scarf that begins with hills is cast on in their yarn, and grafted in their sky's" {
  tab = open_one_band(:hills)
  tab.click("Pattern")
  expect tab.has_text(css(".steps"), "With C, cast on 96 stitches")
  expect tab.has_text(css(".steps"), "Graft the two together with A,")
}

test "the steps give her own limit, and say what to do at a round in one color" {
  tab = open_one_band(:path)
  tab.click("Pattern")
  for limit in [4, 7, 12] {
    tab.type("Longest float", "{limit}")
    expect tab.texts(css(".steps li"))[1].ends_with("It never passes more than {limit} stitches.")
  }

  // The proof about floats lets off these rounds, which is only fair if she's told this.
  expect tab.texts(css(".steps li"))[2]
    .starts_with("Don't carry a yarn behind a round in one color.")
}

test "each weight prints its own needles, gauge, ball and meters" {
  tab = open_zigzag()
  for (weight, needle, stitches, rounds, ball, meters) in [
    ("Fingering", "3", 30, 32, 200, 108),
    ("Sport", "3.5", 26, 28, 150, 114),
    ("DK", "4", 24, 26, 115, 118),
    ("Aran", "5", 20, 22, 85, 128),
    ("Bulky", "6.5", 15, 17, 55, 148),
  ] {
    tab.type("Yarn weight", weight)
    expect tab.texts(css(".facts dd"))[2..]
      == ["{weight}, on about {needle} mm needles", "{stitches} sts and {rounds} rounds to 10 cm"]
    expect tab.has_text(css(".cover"), "with 10% to spare. A ball is 50 g and {ball} m.")
    expect tab.texts(css(".materials td"))[2] == "{meters}"
  }
}

test "the steps leave nothing loose inside the tube" {
  tab = open_one_band(:hills)
  tab.click("Pattern")
  steps = tab.texts(css(".steps li"))
  expect steps[2].contains("twist it in there on every round")
  expect steps[3].contains("weave in the ends")
}

test "a yarn is cut when the next chart doesn't use it" {
  var design = Design("Eskdale")
  design.restyle(0, Look { motif: :water, style: 0, yarns: Pair { motif: :a, background: :b } })
  design.restyle(1, Look { motif: :sheep, style: 0, yarns: Pair { motif: :a, background: :c } })
  tab = open_design(design)
  tab.click("Pattern")
  expect tab.texts(css("#chart-1 .cut")) == ["Then cut B."]
}

// The yarns that some words name.
fn yarns_named(texts: [Text]) -> List<Letter> {
  words = texts.join(" ").replace(".", "").split(' ').list().map(word => "{word}")
  Letter.all.filter(letter => words.has(letter.capital()))
}

test "whoever follows the charts has just each one's two yarns attached, and none at the end" {
  set_time_limit(120s)
  var design = Design(each("Eskdale", "Wasdale"))
  design.use_basket(each(Colorway.dale, Colorway.undyed, Colorway.folk).basket())
  tab = open_design(design)
  tab.click("Pattern")
  var attached = Set<Letter>()
  for number in 1..=design.bands.size {
    in_use = yarns_named(tab.texts(css("#chart-{number} .yarn")))
    for letter in in_use { attached.add(letter) }

    expect attached.size == in_use.size == 2
    for letter in yarns_named(tab.texts(css("#chart-{number} .cut"))) {
      expect attached.has(letter)
      attached.swap_remove(letter)
    }
  }

  expect attached.is_empty()
}

test "the pattern says which figures are hers, even where they're the typical ones" {
  (stitches, rounds) = (Density.read("24"), Density.read("26"))
  (own, source, ending) = each(
    (OwnGauge {}, "", "A ball is 50 g and 115 m. Knit a swatch before you buy."),
    (
      OwnGauge { stitches },
      " (your stitches, typical rounds)",
      "115 m. Knit a swatch before you buy.",
    ),
    (
      OwnGauge { rounds },
      " (typical stitches, your rounds)",
      "115 m. Knit a swatch before you buy.",
    ),
    (OwnGauge { stitches, rounds }, " (your swatch)", "A ball is 50 g and 115 m."),
    (OwnGauge { ball_meters: 115 }, "", "spare. Your ball is 115 m. Knit a swatch before you buy."),
  )
  var design = Design("Eskdale")
  design.set_own_gauge(own)
  tab = open_design(design)
  tab.click("Pattern")
  expect tab.texts(css(".facts dd"))[3] == "24 sts and 26 rounds to 10 cm{source}"
  expect tab.texts(css(".cover small"))[0].ends_with(ending)
  expect tab.has_text(css(".pattern"), "50 g") == (own.ball_meters is none)
}

test "at 20 stitches to 10 cm, the first valley needs 267 m of B" {
  var design = Design("Eskdale")
  design.set_own_gauge(OwnGauge { stitches: Density.read("20") })
  tab = open_design(design)
  tab.click("Pattern")
  expect tab.texts(css(".materials tbody tr:nth-child(2) td"))[2..] == ["267", "292", "3"]
  expect tab.texts(css(".sizes dd"))[..2] == ["146 cm (58 in)", "24 cm (9 in)"]
}
