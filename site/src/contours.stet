// Hills, waves and walls have no gaps to widen, so each is a formula that stretches to any width.
import ./fit { Room }
import ./stitches { Row, Stitch }

pub table Contour | height: Int | least: Int | natural: Int {
  downs           | 7           | 14         | 24
  knolls          | 6           | 10         | 16
  furrows         | 10          | 12         | 18
  snowcaps        | 13          | 16         | 24
  ridges          | 12          | 16         | 24
  ripples         | 6           | 6          | 8
  swell           | 5           | 6          | 8
  pickets         | 5           | 3          | 4
  stones          | 5           | 4          | 4
  zigzag          | 3           | 4          | 4
}

pub fn Contour.room(self) -> Room { Room { least: @least, natural: @natural } }

pub fn Contour.draw(self, width: Int) -> List<Row> {
  List.filled_by(@height, row => List.filled_by(width, column => Stitch {
    is_motif: @covers(row, column, width),
  }))
}

fn Contour.covers(self, row: Int, column: Int, width: Int) -> Bool {
  // This climbs from 0 at either end to 1 in the middle, so that each copy meets the next.
  slope = 1.0 - F64((2 * column - width).abs()) / F64(width)
  match self {
    :downs => row <= wave(slope, 6)
    :knolls => row <= rise(1.0 - (1.0 - slope) * (1.0 - slope), 5)
    :furrows => row <= 5 + wave(slope, 4) and (5 + wave(slope, 4) - row) % 3 != 2
    :snowcaps => is_snowcap_rock(row, slope, width)
    :ridges => is_ridge_rock(row, column, slope, width)
    :ripples => row == wave(slope, 2) or row == 3 + wave(slope, 2)
    :swell => row <= 1 + rise(slope * slope, 3)
    :pickets => row == 0 or row == 3 or column == width / 2
    :stones => row % 2 == 0 or column == (if row == 1 { 0 } else { width / 2 })
    :zigzag => row == rise(slope, 2)
  }
}

// The rock is solid up to a ragged snow line, and only an outline above it.
fn is_snowcap_rock(row: Int, slope: F64, width: Int) -> Bool {
  top = rise(slope, 12)
  snow_line = 5 + (top % 4 - 2).abs()
  row <= top and (row <= snow_line or is_outline(row, slope, width, 12))
}

// One face is in shadow, and the other is hatched.
fn is_ridge_rock(row: Int, column: Int, slope: F64, width: Int) -> Bool {
  top = rise(slope, 12) - 1
  row <= max(top, 0) and (row == 0 or 2 * column <= width or (top - row) % 3 == 0)
}

// A steep outline has to be thicker, to reach down to the next stitch's.
fn is_outline(row: Int, slope: F64, width: Int, height: Int) -> Bool {
  row >= rise(slope - 2.0 / F64(width), height)
}

fn wave(slope: F64, height: Int) -> Int { rise(slope * slope * (3.0 - 2.0 * slope), height) }

fn rise(slope: F64, height: Int) -> Int { (slope * F64(height)).round().to_int_clamped(0, height) }
