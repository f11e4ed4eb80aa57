import ./fit { StitchCount }
import ./gauge { Weight }
import ./helpers/designs { lowest_bands }
import ./helpers/row_text { band_of }
import ./scarf { knit_bands }
import ./yarns { Colorway }

const aran = Weight.aran.typical()
const no_amounts = Colorway.dale.basket()

// An aran stitch is 5 mm wide, and each half has 5 tassels of 1 m. A cast-on takes 800 mm, and so
// does the graft, which has tails too.
// A: 10 stitches and 30 passed make 350 mm. With tails, twice over and 10% more, that's 1.43 m.
// B: 70 stitches and 10 passed make 1,450 mm. With all of those, it comes to 17.82 m.
test "an estimate counts stitches, floats, tails and tassels, for both halves" {
  band = band_of(["....", "#..."], 40, Pair { motif: :a, background: :b })
  expect band_mm(band.fabric, true, aran) == 650 and band_mm(band.fabric, false, aran) == 1750
  expect estimate_yarns([band], aran, no_amounts) == [
    Estimate { letter: :a, stitches: 20, meters: 2, balls: 1 },
    Estimate { letter: :b, stitches: 140, meters: 18, balls: 1 },
  ]
}

test "an accent is counted in the yarn that it's knitted with" {
  band = band_of(["#......."], 40, Pair { motif: :c, background: :a })
  expect estimate_yarns([band], Weight.dk.typical(), no_amounts).map(line => line.stitches)
    == [60, 20]
}

test "one meter over a ball is another ball" {
  expect with_spare(77_272) == 85 and balls_to_buy(85, aran, none) == 1
  expect with_spare(77_273) == 86 and balls_to_buy(86, aran, none) == 2
}

test "the balls only make up what she hasn't got" {
  for (amount, balls) in [(0, 2), (1, 1), (85, 1), (86, 0), (9999, 0)] {
    expect balls_to_buy(86, aran, amount) == balls
  }
}

// Each band has 1,750 mm of its background and 650 mm of its motif, as in the first test. A grafts.
test "a yarn is added up over its bands, and the fringe is in the bottom one's" {
  pairs = [Pair { motif: :a, background: :b }, Pair { motif: :c, background: :a }]
  bands = pairs.map(pair => band_of(["....", "#..."], 40, pair))
  expect estimate_yarns(bands, aran, no_amounts).map(line => line.meters) == [7, 17, 2]
}

// In each band, A knits 960 stitches and passes 240, which is 4,080 widths. In fingering that's
// 13.6 m, or 13.9 m with tails. Sixty bands and 30 tassels make 864 m, and casting on 3.2 m more.
// Twice that, with 3.5 m to graft and 10% more, is 1,912.
test "a long scarf takes the balls that were worked out by hand, in every weight" {
  zigzag =
    band_of(["....", "#...", ".#.#", "..#.", "...."], 240, Pair { motif: :c, background: :a })
  lines = Weight.all.map(
    weight => estimate_yarns(List.filled(60, zigzag), weight.typical(), no_amounts)[0]
  )
  expect lines.map(line => line.meters) == [1912, 2190, 2364, 2815, 3718]
  expect lines.map(line => line.balls) == [10, 15, 21, 34, 68]
}

// A bulky stitch is 6.67 mm wide. In each half, C knits 840 and passes 120, which is 23.5 m with
// its tails. The graft is one more round of it, at 6.4 m and 0.3 m of tails. That's 53.7 m in all.
test "a yarn that's only at the neck is enough to graft with" {
  water = band_of(["....", "#...", "...."], 240, Pair { motif: :a, background: :b })
  stones = ["....", "####", "#...", "####", "..#.", "####", "...."]
  wall = band_of(stones, 240, Pair { motif: :a, background: :c })
  expect estimate_yarns([water, wall], Weight.bulky.typical(), no_amounts)[2].meters == 60
}

// Follows the printed steps a stitch at a time, and returns the millimeters that one yarn gives.
fn knit_up(bands: [KnitBand], letter: Letter, gauge: Gauge) -> F64 {
  (around, width) = (bands[0].fabric.stitch_count, 200.0 / F64(gauge.stitches.in_20_cm))
  var half = 0.0, on_needle: Letter? = none
  for band in bands {
    if band.look.yarns.has(letter) { half += 2.0 * 150.0 }
    for row in band.fabric.rows {
      is_in_round = row.any(stitch => band.yarn_for(stitch) == letter)
      for at in 0..around {
        yarn = band.yarn_for(row[at % row.size])
        if yarn == letter { half += 4.0 * width } else if is_in_round { half += width }

        // The first stitch's yarn also casts on, and makes the tassels.
        if on_needle is none and yarn == letter {
          half += F64(around) * 4.0 * width + F64(around / 8) * 4.0 * 250.0
        }

        on_needle = yarn
      }
    }
  }

  graft = if on_needle == letter { F64(around) * 4.0 * width + 2.0 * 150.0 } else { 0.0 }
  2.0 * half + graft
}

type BandCount = Int where 1 <= it <= 5

test "the meters cover every step of the pattern, with a tenth to spare" (
  seed: Text,
  band_count: BandCount,
  stitch_count: StitchCount,
  gauge: Gauge,
) {
  var design = lowest_bands(seed, band_count)
  design.move_band(0, band_count / 2)
  design.set_stitch_count(stitch_count)
  bands = knit_bands(design)
  for line in estimate_yarns(bands, gauge, design.basket) {
    wanted = 1.1 * knit_up(bands, line.letter, gauge) / 1000.0

    // Each band is rounded up to a millimeter, and the total to a meter.
    expect wanted - 0.000001 <= F64(line.meters) < wanted + 1.02
  }
}
