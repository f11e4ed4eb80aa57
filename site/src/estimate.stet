// Works out how much of each yarn the whole scarf takes.
import ./gauge { Gauge, halves }
import ./scarf { KnitBand }
import ./stitches { is_stranded }
import ./yarns { Amount, Basket, Letter, amount_of }

// A knitted loop takes about four times its own width in yarn. A float takes just its width.
const widths_in_a_loop = 4
const tails_mm = 300
const tassel_mm = 1000
pub const spare_percent = 10

// The scarf needs `meters`, she has `amount`, and `balls` make up the rest.
pub data Estimate { letter: Letter, stitches: Int, meters: Int, amount: Amount? = none, balls: Int }

// Has a line for each yarn that some band uses. `bands` is one half of the scarf.
pub fn estimate_yarns(bands: [KnitBand], gauge: Gauge, basket: Basket) -> List<Estimate> {
  claim every letter: Letter {
    (any line in result { line.letter == letter })
      == any band in bands { band.look.yarns.has(letter) }
  }

  claim every line in result { line.amount == amount_of(basket, line.letter) }
  claim every line in result { is_enough(line, gauge) and has_fewest_balls(line, gauge) }

  used = Letter.all.filter(letter => bands.any(band => band.look.yarns.has(letter)))
  used.map(letter => estimate_yarn(bands, letter, gauge, amount_of(basket, letter)))
}

// She isn't sent home short: what she has and the balls hold the meters, and those are enough for a
// loop of four widths in each of the stitches, with a tenth to spare.
spec fn is_enough(line: Estimate, gauge: Gauge) -> Bool {
  (line.amount else 0) + line.balls * gauge.ball_meters >= line.meters
    and line.meters * 1000 * gauge.stitches.in_20_cm >= line.stitches * 4 * 220
}

spec fn has_fewest_balls(line: Estimate, gauge: Gauge) -> Bool {
  line.balls == 0
    or (line.balls > 0
      and (line.amount else 0) + (line.balls - 1) * gauge.ball_meters < line.meters)
}

fn estimate_yarn(bands: [KnitBand], letter: Letter, gauge: Gauge, amount: Amount?) -> Estimate {
  claim result.letter == letter and result.amount == amount
  claim is_enough(result, gauge) and has_fewest_balls(result, gauge)

  var half_mm = end_mm(bands[0], letter, gauge), half_stitches = 0
  for band in bands {
    invariant half_mm * gauge.stitches.in_20_cm >= half_stitches * 4 * 200

    half_mm += band_mm(band, letter, gauge)
    half_stitches += stitches_in(band, letter)
  }

  (meters, balls) =
    to_buy(halves * half_mm + graft_mm(bands[bands.size - 1], letter, gauge), gauge, amount)
  Estimate { letter, stitches: halves * half_stitches, meters, amount, balls }
}

// Returns meters and balls. Running out is worse than having some left, so both round up.
fn to_buy(needed_mm: Int, gauge: Gauge, amount: Amount? = none) -> (Int, Int) {
  claim result.0 * 1000 * 100 >= needed_mm * 110 > (result.0 - 1) * 1000 * 100
  spec rest = max(result.0 - (amount else 0), 0)
  claim result.1 * gauge.ball_meters >= rest > (result.1 - 1) * gauge.ball_meters

  meters = (needed_mm * (100 + spare_percent)).ceil_div(100 * 1000)
  (meters, max(meters - (amount else 0), 0).ceil_div(gauge.ball_meters))
}

fn band_mm(band: KnitBand, letter: Letter, gauge: Gauge) -> Int {
  claim result * gauge.stitches.in_20_cm >= stitches_in(band, letter) * 4 * 200

  if not band.look.yarns.has(letter) { return 0 }
  widths = widths_in_a_loop * stitches_in(band, letter) + stitches_passed(band, letter)
  (widths * 200).ceil_div(gauge.stitches.in_20_cm) + tails_mm
}

fn stitches_in(band: KnitBand, letter: Letter) -> Int {
  band.fabric.count(stitch => band.yarn_for(stitch) == letter)
}

// The stitches that this yarn is carried behind.
fn stitches_passed(band: KnitBand, letter: Letter) -> Int {
  stranded = band.fabric.rows.filter(row => is_stranded(row))
  band.fabric.repeats() * stranded.sum(row => row.count(stitch => band.yarn_for(stitch) != letter))
}

// One end's cast-on and fringe.
fn end_mm(first: KnitBand, letter: Letter, gauge: Gauge) -> Int {
  if letter != first.first_yarn() { return 0 }
  round_mm(first, gauge) + tassels(first.fabric.stitch_count) * tassel_mm
}

fn graft_mm(last: KnitBand, letter: Letter, gauge: Gauge) -> Int {
  if letter == last.last_yarn() { round_mm(last, gauge) + tails_mm } else { 0 }
}

// Casting on and grafting each make a round of loops that's on no chart.
fn round_mm(band: KnitBand, gauge: Gauge) -> Int {
  (widths_in_a_loop * band.fabric.stitch_count * 200).ceil_div(gauge.stitches.in_20_cm)
}

// How many tassels close each end.
pub fn tassels(stitch_count: Int) -> Int { stitch_count / 8 }

pub fn Estimate.yards(self) -> Int { (@meters * 10_000).ceil_div(9144) }

// How many meters she's short of a yarn. One that she means to buy is never short.
pub fn shortfall(meters: Int, amount: Amount?) -> Int {
  claim result >= 0 and (result > 0) == (amount is some(held) and held < meters)
  claim if result > 0 { (amount else 0) + result == meters }

  max(meters - (amount else return 0), 0)
}

pub fn Estimate.short(self) -> Int { shortfall(@meters, @amount) }
