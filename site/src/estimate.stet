// Works out how much of each yarn the whole scarf takes.
import ./fabric { Fabric }
import ./gauge { Gauge, halves, mm_in_20_cm }
import ./scarf { KnitBand }
import ./stitches { is_stranded }
import ./yarns { Amount, Basket, Letter, Pair, amount_of }

// A knitted loop takes about four times its own width in yarn. A float takes just its width.
const widths_in_a_loop = 4

// The pattern prints these too.
pub const tail_cm = 15
pub const strands_in_a_tassel = 4
pub const strand_cm = 25
pub const spare_percent = 10

// A yarn has one tail where it's joined, and another where it's cut.
const tails_mm = 2 * tail_cm * 10
const tassel_mm = strands_in_a_tassel * strand_cm * 10

// The scarf needs `meters`, she has `amount`, and `balls` make up the rest.
pub data Estimate { letter: Letter, stitches: Int, meters: Int, amount: Amount? = none, balls: Int }

// Has a line for each yarn that some band uses. `bands` is one half of the scarf.
pub fn estimate_yarns(bands: [KnitBand], gauge: Gauge, basket: Basket) -> List<Estimate> {
  claim every letter: Letter {
    (any line in result { line.letter == letter })
      == any band in bands { band.look.yarns.has(letter) }
  }

  claim every line in result {
    line.meters == meters_needed(usages_of(bands, gauge), line.letter)
  }

  claim every line in result { line.amount == amount_of(basket, line.letter) }
  claim every line in result { is_enough(line, gauge) and has_fewest_balls(line, gauge) }

  used = Letter.all.filter(letter => bands.any(band => band.look.yarns.has(letter)))
  usages = usages_of(bands, gauge)
  lines = used.map(letter => estimate_yarn(usages, letter, gauge, amount_of(basket, letter)))
  prove every at, letter in used { lines[at].letter == letter }
  lines
}

// She isn't sent home short: what she has and the balls hold the meters, and those are enough for a
// loop of four widths in each of the stitches, with a tenth to spare. The claims here give their
// figures outright: a stitch is 200 mm over `in_20_cm` wide, and 220 is that with its tenth.
spec fn is_enough(line: Estimate, gauge: Gauge) -> Bool {
  (line.amount else 0) + line.balls * gauge.ball_meters >= line.meters
    and line.meters * 1000 * gauge.stitches.in_20_cm >= line.stitches * 4 * 220
}

spec fn has_fewest_balls(line: Estimate, gauge: Gauge) -> Bool {
  line.balls == 0
    or (line.balls > 0
      and (line.amount else 0) + (line.balls - 1) * gauge.ball_meters < line.meters)
}

fn estimate_yarn(usages: [Usage], letter: Letter, gauge: Gauge, amount: Amount?) -> Estimate {
  proved require every usage in usages {
    usage.share_of(letter).mm * gauge.stitches.in_20_cm >= usage.share_of(letter).stitches * 4 * 200
  }

  claim result.letter == letter and result.amount == amount
  claim is_enough(result, gauge) and has_fewest_balls(result, gauge)
  claim result.meters == meters_needed(usages, letter)

  var stitches = 0, needed_mm = 0
  for usage in usages {
    invariant needed_mm * gauge.stitches.in_20_cm >= stitches * 4 * 200

    stitches += usage.share_of(letter).stitches
    needed_mm += usage.share_of(letter).mm
  }

  meters = with_spare(needed_mm)
  Estimate { letter, stitches, meters, amount, balls: balls_to_buy(meters, gauge, amount) }
}

// Returns meters. Running out is worse than having some left, so this rounds up.
pub fn with_spare(needed_mm: Int) -> Int {
  claim result * 1000 * 100 >= needed_mm * 110 > (result - 1) * 1000 * 100

  (needed_mm * (100 + spare_percent)).ceil_div(100 * 1000)
}

fn balls_to_buy(meters: Int, gauge: Gauge, amount: Amount?) -> Int {
  spec rest = max(meters - (amount else 0), 0)
  claim result * gauge.ball_meters >= rest > (result - 1) * gauge.ball_meters

  max(meters - (amount else 0), 0).ceil_div(gauge.ball_meters)
}

// What a band takes of one yarn, in the whole scarf.
pub data Share { stitches: Int = 0, mm: Int = 0 }

// A band's two shares are the same whichever yarns they're knitted in.
pub data Usage { yarns: Pair, motif: Share, background: Share }

pub fn Usage.share_of(self, letter: Letter) -> Share {
  if letter == @yarns.motif {
    @motif
  } else if letter == @yarns.background {
    @background
  } else {
    Share {}
  }
}

pub spec fn total_mm(usages: [Usage], letter: Letter) -> Int {
  usages.sum(usage => usage.share_of(letter).mm)
}

// The estimate for one yarn: its millimeters and a tenth more, rounded up to a meter.
pub spec fn meters_needed(usages: [Usage], letter: Letter) -> Int {
  (total_mm(usages, letter) * 110).ceil_div(100 * 1000)
}

pub fn usages_of(bands: [KnitBand], gauge: Gauge) -> List<Usage> {
  List.filled_by(bands.size, at => {
    (fabric, is_first, is_last) = (bands[at].fabric, at == 0, at == bands.size - 1)
    Usage {
      yarns: bands[at].look.yarns,
      motif: share(fabric, is_first, is_last, gauge, is_motif_yarn: true),
      background: share(fabric, is_first, is_last, gauge, is_motif_yarn: false),
    }
  })
}

fn share(
  fabric: Fabric,
  is_first: Bool,
  is_last: Bool,
  gauge: Gauge,
  is_motif_yarn: Bool,
) -> Share {
  claim result.mm * gauge.stitches.in_20_cm >= result.stitches * 4 * 200

  var mm = halves * band_mm(fabric, is_motif_yarn, gauge)
  if is_first { mm += halves * end_mm(fabric, is_motif_yarn, gauge) }
  if is_last { mm += graft_mm(fabric, is_motif_yarn, gauge) }
  Share { stitches: halves * stitches_in(fabric, is_motif_yarn), mm }
}

fn band_mm(fabric: Fabric, is_motif_yarn: Bool, gauge: Gauge) -> Int {
  claim result * gauge.stitches.in_20_cm >= stitches_in(fabric, is_motif_yarn) * 4 * 200

  widths =
    widths_in_a_loop * stitches_in(fabric, is_motif_yarn) + stitches_passed(fabric, is_motif_yarn)
  (widths * mm_in_20_cm).ceil_div(gauge.stitches.in_20_cm) + tails_mm
}

fn stitches_in(fabric: Fabric, is_motif_yarn: Bool) -> Int {
  fabric.count(stitch => stitch.takes_motif_yarn() == is_motif_yarn)
}

// The stitches that this yarn is carried behind.
fn stitches_passed(fabric: Fabric, is_motif_yarn: Bool) -> Int {
  stranded = fabric.rows.filter(row => is_stranded(row))
  fabric.repeats()
    * stranded.sum(row => row.count(stitch => stitch.takes_motif_yarn() != is_motif_yarn))
}

// One end's cast-on and fringe, which are in the yarn of the first stitch.
fn end_mm(first: Fabric, is_motif_yarn: Bool, gauge: Gauge) -> Int {
  if first.stitch(0, 0).takes_motif_yarn() != is_motif_yarn { return 0 }
  round_mm(first, gauge) + tassels(first.stitch_count) * tassel_mm
}

// The graft is in the yarn of the last stitch.
fn graft_mm(last: Fabric, is_motif_yarn: Bool, gauge: Gauge) -> Int {
  if last.stitch(last.rows.size - 1, -1).takes_motif_yarn() != is_motif_yarn { return 0 }
  round_mm(last, gauge) + tails_mm
}

// Casting on and grafting each make a round of loops that's on no chart.
fn round_mm(fabric: Fabric, gauge: Gauge) -> Int {
  (widths_in_a_loop * fabric.stitch_count * mm_in_20_cm).ceil_div(gauge.stitches.in_20_cm)
}

// How many tassels close each end.
pub fn tassels(stitch_count: Int) -> Int { stitch_count / 8 }

pub fn Estimate.yards(self) -> Int { (@meters * 10_000).ceil_div(9144) }

// How many meters she's short of a yarn. One that she means to buy is never short.
pub fn shortfall(meters: Int, amount: Amount?) -> Int {
  claim result >= 0 and (result > 0) == (amount is some(held) and held < meters)
  claim if result > 0 { (amount else 0) + result == meters }

  max(meters - (amount else return 0), 0)
}

pub fn Estimate.short(self) -> Int { shortfall(@meters, @amount) }
