// Proves that accents go in the background whenever that's enough. None of this file is compiled.
import ./fabric { Fabric }
import ./knitting { spares_drawing }
import ./snags { FloatLimit, is_in_snag, never_snags, snags_at, snags_over, yarn_at }
import ./stitches { Row, Stitch, is_stranded }

// If some rival chart changes only the background, and has no long float behind a stitch of the
// motif, then that stitch isn't an accent. `knit_bands` claims the first condition for each band.
pub proof fn background_comes_first(
  fabric: Fabric,
  drawn: [Row],
  rival: [Row],
  row: Int,
  column: Int,
) {
  require spares_drawing(fabric, drawn)
  require rival.size == drawn.size
    and every at in 0..drawn.size { spares_motif(rival[at], drawn[at]) }
  require 0 <= row < drawn.size and 0 <= column < drawn[row].size and drawn[row][column].is_motif
  require not is_in_snag(rival, row, column, fabric.limit)
  claim fabric.rows[row][column] == Stitch { is_motif: true, is_accent: false }

  if fabric.rows[row][column].is_accent {
    motif_accent_is_forced(fabric, drawn, rival, row, column)
  }
}

// Take any stitch of the motif that a mend has made an accent, and any rival chart that only
// touches the background. The rival has a float that's too long, behind that very stitch.
pub proof fn motif_accent_is_forced(
  fabric: Fabric,
  drawn: [Row],
  rival: [Row],
  row: Int,
  column: Int,
) {
  spec mended = fabric.rows
  spec limit = fabric.limit

  require spares_drawing(fabric, drawn)
  require rival.size == drawn.size
    and every at in 0..drawn.size { spares_motif(rival[at], drawn[at]) }
  require 0 <= row < mended.size and 0 <= column < mended[row].size
  require mended[row][column].is_motif and mended[row][column].is_accent

  claim is_in_snag(rival, row, column, limit)
  claim not never_snags(rival, limit)

  again = drawn[row].size + column
  snag_stays(drawn[row], drawn[row], rival[row], rival[row], column, limit)
  snag_stays(drawn[row], drawn[row], rival[row], rival[row], again, limit)
  if row + 1 < drawn.size {
    snag_stays(drawn[row], drawn[row + 1], rival[row], rival[row + 1], column, limit)
  }

  if row > 0 {
    snag_stays(drawn[row - 1], drawn[row], rival[row - 1], rival[row], again, limit)
  }
}

// The rival may do anything to a row's background, short of erasing all of it.
pub spec fn spares_motif(rival: [Stitch], drawn: [Stitch]) -> Bool {
  rival.size == drawn.size
    and (is_stranded(rival) or not is_stranded(drawn))
    and every at in 0..drawn.size {
      if drawn[at].is_motif { rival[at] == drawn[at] }
    }
}

// A long float behind one stitch of the motif lies behind nothing but motif, so it stays.
proof fn snag_stays(
  first: Row,
  second: Row,
  rival_first: Row,
  rival_second: Row,
  at: Int,
  limit: FloatLimit,
) {
  require spares_motif(rival_first, first) and spares_motif(rival_second, second)
  require first.all(stitch => not stitch.is_accent) and second.all(stitch => not stitch.is_accent)
  require 0 <= at < first.size + second.size
  claim if yarn_at(first, second, at) and snags_over(first, second, at, limit) {
    snags_over(rival_first, rival_second, at, limit)
  }

  prove every start in at - limit..=at {
    if yarn_at(first, second, at) and snags_at(first, second, start, limit) {
      snags_at(rival_first, rival_second, start, limit)
    }
  }
}
