import random
import ./design { Design }
import ./estimate { estimate_yarns }
import ./gauge { OwnGauge }
import ./helpers/designs { lowest_bands }
import ./scarf { knit_bands }
import ./valley { Look }
import ./yarns { Colorway, Letter, Pair, Yarn, letters_in }

// What the pattern's table leaves her short of, for each letter.
fn shortfalls(design: Design) -> List<Int> {
  lines = estimate_yarns(knit_bands(design), design.gauge(), design.basket)
  Letter.all.map(letter => {
    line = lines.first_where(it => it.letter == letter) else return 0
    max(line.meters - (design.basket[letter].amount else line.meters), 0)
  })
}

fn is_no_worse(after: [Int], before: [Int]) -> Bool {
  every at in 0..8 { after[at] <= before[at] }
}

// Tries every pair on every band, by the edit that she'd make by hand.
fn one_band_would_help(design: Design) -> Bool {
  short = shortfalls(design)
  for band in design.bands {
    yarns = band.look.yarns
    if short[Int(yarns.motif)] + short[Int(yarns.background)] == 0 { continue }
    for motif in letters_in(design.basket) {
      for background in letters_in(design.basket) {
        if motif == background or Pair { motif, background }.contrast(design.basket) < 2.5 {
          continue
        }

        var tried = copy design
        tried.restyle(band.id, Look { ..band.look, yarns: Pair { motif, background } })
        left = shortfalls(tried)
        if left != short and is_no_worse(left, short) { return true }
      }
    }
  }

  false
}

type BandCount = Int where 1 <= it <= 4

test "her yarn is made to last as far as any one band can help, and no further" (
  seed: u8,
  band_count: BandCount,
  colorway: Colorway,
  own_gauge: OwnGauge,
  locked: u8,
  luck: u16,
) {
  set_time_limit(120s)
  var design = lowest_bands("{seed}", band_count), rng = random.new(luck)
  design.set_stitch_count(48)
  design.set_own_gauge(own_gauge)
  design.use_basket(colorway.basket())
  design.toggle_lock(locked % 6)
  for letter, yarn in colorway.basket() {
    if rng.chance(0.85) {
      design.edit_yarn(letter, Yarn { ..yarn, amount: rng.below(40) })
    }
  }

  first = copy design
  design.make_yarn_last()
  short = shortfalls(first)
  expect is_no_worse(shortfalls(design), short) and not one_band_would_help(design)
  for at, band in knit_bands(design) {
    was = first.bands[at]
    if band.look == was.look { continue }
    expect Look { ..band.look, yarns: was.look.yarns } == was.look and not was.is_locked
    expect short[Int(was.look.yarns.motif)] + short[Int(was.look.yarns.background)] > 0
    expect not band.has_low_contrast()
  }
}

test "with just two yarns, a band's two may change places" {
  var design = Design("Eskdale")
  design.use_basket(Colorway.folk.basket())
  design.edit_yarn(:a, Yarn { ..design.basket[:a], amount: 350 })
  expect shortfalls(design)[0] > 0
  design.make_yarn_last()
  expect shortfalls(design)[0] == 0
}
