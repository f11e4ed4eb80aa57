// Proves that mending one repeat is enough for the whole tube. None of this file is compiled.
import ./fabric { Fabric }
import ./snags { snags_at, yarn_at }
import ./stitches { is_stranded }

// Start at any stitch of a round, and knit on past the join into the next round, or into the same
// round as it looks on a chart. The yarns change places before the limit is passed.
pub proof fn yarns_change_in_time(fabric: Fabric, row: Int, next_row: Int, start: Int) {
  require 0 <= row <= next_row <= row + 1 and next_row < fabric.rows.size
  require is_stranded(fabric.rows[row]) and is_stranded(fabric.rows[next_row])
  require 0 <= start < fabric.stitch_count
  claim any at in start + 1..=start + fabric.limit {
    knitted(fabric, row, next_row, at) != knitted(fabric, row, next_row, start)
  }

  // The stitches lie in the repeat that begins at `base` and the one after it, or else they
  // cover all of that second repeat, which has both yarns.
  width = fabric.width
  base = start / width * width
  first = fabric.rows[row]
  second = fabric.rows[if base + width == fabric.stitch_count { next_row } else { row }]
  prove base + width <= fabric.stitch_count
  prove base + width == fabric.stitch_count or base + 2 * width <= fabric.stitch_count
  prove every at in 0..width {
    (base + at).floor_mod(width) == at and (base + width + at).floor_mod(width) == at
  } by {
    remainder(start / width, width, at)
    remainder(start / width + 1, width, at)
  }

  prove every at in 0..2 * width {
    knitted(fabric, row, next_row, base + at) == yarn_at(first, second, at)
  }

  prove every at in 0..width {
    knitted(fabric, row, next_row, base + width + at) == second[at].takes_motif_yarn()
  }

  prove not snags_at(first, second, start - base, fabric.limit)
}

// Whether a stitch takes the motif's yarn, counting through `row` and on into `next_row`.
pub spec fn knitted(fabric: Fabric, row: Int, next_row: Int, at: Int) -> Bool {
  fabric.stitch(if at < fabric.stitch_count { row } else { next_row }, at).takes_motif_yarn()
}

proof fn remainder(repeats: Int, width: Int, at: Int) {
  require repeats >= 0 and 0 <= at < width
  claim (repeats * width + at).floor_mod(width) == at
}
