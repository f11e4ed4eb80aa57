// How big the stitches are, and so how big the scarf is.
import json { Json }

// Typical stranded knitting: the stitches and rounds in 10 cm, and the meters in a 50 g ball.
pub table Weight | label: Str  | stitches: Int | rounds: Int | ball_meters: Int | needle: Str {
  fingering      | "Fingering" | 30            | 32          | 200              | "3 mm"
  sport          | "Sport"     | 26            | 28          | 150              | "3.5 mm"
  dk             | "DK"        | 24            | 26          | 115              | "4 mm"
  aran           | "Aran"      | 20            | 22          | 85               | "5 mm"
  bulky          | "Bulky"     | 15            | 17          | 55               | "6.5 mm"
}

pub Weight is Json

// A yarn that's half as thick knits twice as many stitches to 10 cm, and has four times the meters
// in a ball. A row that's far from that would have her buy far too little, or far too much.
claim every weight: Weight {
  18 * weight.stitches * weight.stitches
    <= 100 * weight.ball_meters
    <= 25 * weight.stitches * weight.stitches
}

pub const fewest_in_10_cm = 10
pub const most_in_10_cm = 50

// The stitches or the rounds in 10 cm. It goes in halves, so it's a whole number in 20 cm.
pub data Density { in_20_cm: Int } where 2 * fewest_in_10_cm <= in_20_cm <= 2 * most_in_10_cm

// Divided by a density, this is the width of one stitch, or the height of one round.
pub const mm_in_20_cm = 200

pub Density is Shown {
  fn text(self) -> Text {
    "{@in_20_cm / 2}{if @in_20_cm % 2 == 0 { "" } else { ".5" }}"
  }
}

pub Density is FromText {
  is_number = true
  fn read(text: Str) -> Density? {
    doubled = 2.0 * (try text.to_float())
    in_20_cm = try doubled.to_int()
    is_in_range = 2 * fewest_in_10_cm <= in_20_cm <= 2 * most_in_10_cm
    if F64(in_20_cm) == doubled and is_in_range { Density { in_20_cm } } else { none }
  }
}

// A type's message has to be a literal, so each gives its range again.
pub const shortest_ball = 10
pub const longest_ball = 2000

pub type BallMeters = Int
  where shortest_ball <= it <= longest_ball, "A ball has from 10 to 2,000 meters."

// What every size and yarn figure is worked out from.
pub data Gauge { stitches: Density, rounds: Density, ball_meters: BallMeters }

// The figures that she has given, from her swatch and her yarn's label.
pub data OwnGauge {
  stitches: Density? = none,
  rounds: Density? = none,
  ball_meters: BallMeters? = none,
}

pub OwnGauge is Json

pub fn Weight.typical(self) -> Gauge {
  Gauge {
    stitches: Density { in_20_cm: 2 * @stitches },
    rounds: Density { in_20_cm: 2 * @rounds },
    ball_meters: @ball_meters,
  }
}

pub fn OwnGauge.or_typical(self, weight: Weight) -> Gauge {
  claim result.stitches.in_20_cm == (@stitches?.in_20_cm else (2 * weight.stitches))
  claim result.rounds.in_20_cm == (@rounds?.in_20_cm else (2 * weight.rounds))
  claim result.ball_meters == (@ball_meters else weight.ball_meters)

  typical = weight.typical()
  Gauge {
    stitches: @stitches else typical.stitches,
    rounds: @rounds else typical.rounds,
    ball_meters: @ball_meters else typical.ball_meters,
  }
}

// The scarf is two tubes grafted at the neck, so that the valley stands upright on both ends.
pub const halves = 2

pub fn Gauge.flat_width_mm(self, stitch_count: Int) -> Int {
  stitch_count * mm_in_20_cm / @stitches.in_20_cm / 2
}

pub fn Gauge.length_mm(self, rounds_in_half: Int) -> Int {
  halves * rounds_in_half * mm_in_20_cm / @rounds.in_20_cm
}

pub const shortest_cm = 60
pub const longest_cm = 250

pub type LengthCm = Int where shortest_cm <= it <= longest_cm, "Give a length from 60 to 250 cm."

// The rounds that a half may have.
pub data Target { least: Int, most: Int }

pub fn Gauge.target_for(self, length_cm: LengthCm) -> Target {
  // Half the length is `length_cm * in_20_cm / 40` rounds, and three more or fewer will do.
  claim every rounds: Int {
    (result.least <= rounds <= result.most)
      == (-3 * 40 <= rounds * 40 - length_cm * @rounds.in_20_cm <= 3 * 40)
  }

  scaled = length_cm * @rounds.in_20_cm
  Target { least: scaled.ceil_div(halves * 20) - 3, most: scaled / (halves * 20) + 3 }
}

pub fn show_size(mm: Int) -> Text { "{(mm + 5) / 10} cm ({(10 * mm + 127) / 254} in)" }
