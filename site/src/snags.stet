// Says when a float is too long.
//
// Two things can follow a row of a repeat. On the way round, it's followed by itself. At the join
// it's followed by the row above, since knitting in the round is a spiral. Both count.
import ./stitches { Row, Stitch, is_stranded }

// With a lower limit, some drawings can't be mended at the join without moving their outlines.
pub const lowest_limit = 4
pub const highest_limit = 12

// The most stitches that a float may pass behind.
pub type FloatLimit = Int where lowest_limit <= it <= highest_limit

// Whether the stitch at this position takes the motif's yarn, when `second` follows `first`.
pub fn yarn_at(first: [Stitch], second: [Stitch], at: Int) -> Bool {
  require 0 <= at < first.size + second.size

  stitch = if at < first.size { first[at] } else { second[at - first.size] }
  stitch.takes_motif_yarn()
}

// Whether, when `second` is knitted straight after `first`, a yarn is carried behind more than
// `limit` stitches from `start` on.
pub fn snags_at(first: [Stitch], second: [Stitch], start: Int, limit: FloatLimit) -> Bool {
  if not 0 <= start < first.size + second.size - limit { return false }
  for at in start..start + limit {
    if yarn_at(first, second, at) != yarn_at(first, second, at + 1) { return false }
  }

  is_stranded(first) and is_stranded(second)
}

// A snag is what excuses an accent, so it has to be a real one: `limit + 1` stitches in one yarn.
pub proof fn snag_is_a_long_float(first: Row, second: Row, start: Size, limit: FloatLimit) {
  require snags_at(first, second, start, limit)
  claim is_stranded(first) and is_stranded(second) and start + limit < first.size + second.size
  claim every at in start..=start + limit {
    yarn_at(first, second, at) == yarn_at(first, second, start)
  }
}

// Whether a float that's too long passes behind this stitch.
pub fn is_in_snag(rows: [Row], row: Int, column: Int, limit: FloatLimit) -> Bool {
  require 0 <= row < rows.size and 0 <= column < rows[row].size

  here = rows[row]
  snags_over(here, here, column, limit)
    or snags_over(here, here, here.size + column, limit)
    or (row + 1 < rows.size and snags_over(here, rows[row + 1], column, limit))
    or (row > 0 and snags_over(rows[row - 1], here, here.size + column, limit))
}

pub fn snags_over(first: Row, second: Row, at: Int, limit: FloatLimit) -> Bool {
  require at >= 0
  claim result == any start in at - limit..=at { snags_at(first, second, start, limit) }

  for start in at - limit..=at {
    if snags_at(first, second, start, limit) { return true }
  }

  false
}

pub spec fn is_clear(rows: [Row], first: Int, second: Int, limit: FloatLimit) -> Bool {
  every start in 0..2 * rows[first].size { not snags_at(rows[first], rows[second], start, limit) }
}

pub spec fn never_snags(rows: [Row], limit: FloatLimit) -> Bool {
  (every row in 0..rows.size { is_clear(rows, row, row, limit) })
    and every row in 1..rows.size { is_clear(rows, row - 1, row, limit) }
}
