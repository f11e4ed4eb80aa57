// How big the stitches are, and so how big the scarf is.
import json { Json }

// Typical stranded knitting: the stitches and rounds in 10 cm, and the meters in a 50 g ball.
pub table Weight | label: Str  | stitches: Int | rounds: Int | ball_meters: Int | needle: Str {
  fingering      | "Fingering" | 30            | 32          | 200              | "3 mm"
  sport          | "Sport"     | 26            | 28          | 150              | "3.5 mm"
  dk             | "DK"        | 24            | 26          | 115              | "4 mm"
  aran           | "Aran"      | 20            | 22          | 85               | "5 mm"
  bulky          | "Bulky"     | 15            | 17          | 55               | "6.5 mm"
}

pub Weight is Json

// A yarn that's half as thick knits twice as many stitches to 10 cm, and has four times the meters
// in a ball. A row that's far from that would have her buy far too little, or far too much.
claim every weight: Weight {
  18 * weight.stitches * weight.stitches
    <= 100 * weight.ball_meters
    <= 25 * weight.stitches * weight.stitches
}

// The scarf is two tubes grafted at the neck, so that the valley stands upright on both ends.
pub const halves = 2

pub fn Weight.flat_width_mm(self, stitch_count: Int) -> Int { stitch_count * 100 / @stitches / 2 }

pub fn Weight.length_mm(self, rounds_in_half: Int) -> Int {
  halves * rounds_in_half * 100 / @rounds
}

pub fn show_size(mm: Int) -> Text { "{(mm + 5) / 10} cm ({(10 * mm + 127) / 254} in)" }
