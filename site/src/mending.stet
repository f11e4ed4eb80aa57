// Adds accent stitches to a repeat until none of its floats would snag.
//
// It all rests on one move. An accent only goes where its neighbors share its yarn, so it cuts one
// float in two and can't lengthen any other.
import ./snags { FloatLimit, is_clear, is_in_snag, never_snags, snags_at }
import ./stitches { Row, Stitch, is_rectangle, is_stranded }

pub data Place { row: Int, column: Int }

// `wishes` are the places where accents would look best. They can be anything at all, since each
// is only granted if it breaks a long float, and whatever they miss is mended afterward. Any
// accents that `drawn` already has are kept.
pub fn mend(drawn: List<Row>, limit: FloatLimit, wishes: [Place]) -> List<Row> {
  proved require is_rectangle(drawn) and keeps_outlines(drawn)
  claim never_snags(result, limit)
  claim is_faithful(result, drawn, limit)
  claim keeps_outlines(result)

  var rows = drawn
  for wish in wishes {
    invariant is_on_course(rows, drawn, limit)

    if is_flanked(rows, wish.row, wish.column) and is_in_snag(rows, wish.row, wish.column, limit) {
      add_accent(edit rows, wish.row, wish.column, limit)
    }
  }

  for row in 0..drawn.size {
    // No accent makes a new snag, so the rows that have been cleared stay clear.
    invariant is_on_course(rows, drawn, limit)
    invariant every done in 0..row { is_clear(rows, done, done, limit) }
    invariant every done in 1..row { is_clear(rows, done - 1, done, limit) }

    clear(edit rows, drawn, row, row, limit)
    if row > 0 { clear(edit rows, drawn, row - 1, row, limit) }
  }

  rows
}

// Breaks each long float that's left when row `second` follows row `first`.
fn clear(edit rows: List<Row>, drawn: [Row], first: Int, second: Int, limit: FloatLimit) {
  proved require 0 <= first <= second <= first + 1 and second < rows.size
  proved require is_on_course(rows, drawn, limit)
  claim is_on_course(rows, drawn, limit) and adds_no_snag(rows, old rows, limit)
  claim is_clear(rows, first, second, limit)

  width = rows[first].size
  for start in 0..2 * width {
    invariant is_on_course(rows, drawn, limit) and adds_no_snag(rows, old rows, limit)
    invariant every done in 0..start { not snags_at(rows[first], rows[second], done, limit) }

    if not snags_at(rows[first], rows[second], start, limit) { continue }

    // The two stitches beside the join have other neighbors too, so step over them.
    at = if start + 2 == width - 1 {
      width - 2
    } else if start + 2 == width {
      width + 1
    } else {
      start + 2
    }

    if at < width {
      add_accent(edit rows, first, at, limit)
    } else {
      add_accent(edit rows, second, at - width, limit)
    }
  }
}

fn add_accent(edit rows: List<Row>, row: Int, column: Int, limit: FloatLimit) {
  proved require is_rectangle(rows) and is_flanked(rows, row, column) and is_stranded(rows[row])
  claim adds_no_snag(rows, old rows, limit)

  rows[row][column].is_accent = not rows[row][column].is_accent
}

// Whether every stitch that's ever knitted just before or after this one is in the same yarn.
pub fn is_flanked(rows: [Row], row: Int, column: Int) -> Bool {
  require is_rectangle(rows)

  if not (0 <= row < rows.size and 0 <= column < rows[row].size) { return false }
  (here, last) = (rows[row][..], rows[row].size - 1)
  yarn = here[column].takes_motif_yarn()
  here[if column == 0 { last } else { column - 1 }].takes_motif_yarn() == yarn
    and here[if column == last { 0 } else { column + 1 }].takes_motif_yarn() == yarn
    and (column > 0 or row == 0 or rows[row - 1][last].takes_motif_yarn() == yarn)
    and (column < last or row == rows.size - 1 or rows[row + 1][0].takes_motif_yarn() == yarn)
}

// The drawing is unchanged, but for new accents on floats that were too long as it was drawn.
pub spec fn is_faithful(rows: [Row], drawn: [Row], limit: FloatLimit) -> Bool {
  rows.size == drawn.size and every row in 0..rows.size {
    rows[row].size == drawn[row].size and every column in 0..rows[row].size {
      rows[row][column] == drawn[row][column]
        or (rows[row][column] == Stitch { ..drawn[row][column], is_accent: true }
          and is_in_snag(drawn, row, column, limit))
    }
  }
}

// Every accent is a lone stitch, between two that are as they were drawn and of its own kind. So
// accents can't nibble at an outline, make a patch, or wipe out a row.
pub spec fn keeps_outlines(rows: [Row]) -> Bool {
  every row in rows {
    every column, stitch in row {
      if stitch.is_accent {
        plain = Stitch { is_motif: stitch.is_motif }
        row[if column == 0 { row.size - 1 } else { column - 1 }] == plain
          and row[if column == row.size - 1 { 0 } else { column + 1 }] == plain
      }
    }
  }
}

spec fn adds_no_snag(rows: [Row], before: [Row], limit: FloatLimit) -> Bool {
  rows.size == before.size and every first in 0..rows.size {
    every second in first..min(first + 2, rows.size) {
      every start in 0..2 * rows[first].size {
        if snags_at(rows[first], rows[second], start, limit) {
          snags_at(before[first], before[second], start, limit)
        }
      }
    }
  }
}

spec fn is_on_course(rows: [Row], drawn: [Row], limit: FloatLimit) -> Bool {
  is_rectangle(rows)
    and is_faithful(rows, drawn, limit)
    and adds_no_snag(rows, drawn, limit)
    and keeps_outlines(rows)
}
