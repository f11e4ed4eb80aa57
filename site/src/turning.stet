// Turns a repeat to face the other way.
//
// A round has the same floats backwards as forwards, but the join doesn't: the knitting still
// spirals the same way, so each round now meets the next with its other end. Where that would make
// too long a float, her limit comes before an exact mirror.
import ./mending { is_faithful, keeps_outlines }
import ./placement
import ./snags { FloatLimit, is_in_snag, never_snags }
import ./stitches { Row, Stitch, has_plain_edges, is_rectangle, is_stranded, without_accents }

pub fn turn(rows: [Row], limit: FloatLimit) -> List<Row> {
  proved require is_rectangle(rows) and keeps_outlines(rows)
  claim never_snags(result, limit) and keeps_outlines(result)
  claim is_turned_from(result, rows, limit) and needs_its_motif_accents(result, limit)
  claim if has_plain_edges(rows) { has_plain_edges(result) }

  mirror = mirrored(rows)
  loosened = without_snagging_accents(mirror, limit)
  prove if never_snags(mirror, limit) { no_accent_snags(mirror, limit) }
  prove if no_accent_snags(mirror, limit) { identical(loosened, mirror) }
  turned = mending.mend(loosened, limit, placement.suggest_at_joins(loosened, limit))

  prove if never_snags(mirror, limit) { turned == mirror }
  prove every row in 0..rows.size { is_stranded(rows[row]) or not is_stranded(mirror[row]) }
  prove every row in 0..rows.size { is_stranded(mirror[row]) or loosened[row] == mirror[row] }
  prove every row in 0..rows.size { is_stranded(loosened[row]) or turned[row] == loosened[row] }

  // A motif's accent could be left with no float to break, but none of the valley's ever is.
  if not needs_its_motif_accents(turned, limit) { panic("an accent spoils a turned motif") }
  turned
}

pub fn mirrored(rows: [Row]) -> List<Row> {
  claim result.size == rows.size and every at, row in rows {
    result[at].size == row.size
      and every column in 0..row.size { result[at][column] == row[row.size - 1 - column] }
  }

  rows.map(row => row.reversed())
}

// The motif is the mirror image, stitch for stitch. So are the accents, unless that would snag.
// Even then, each stays unless it's in the long float itself, and if they all stay, the only new
// ones are on the mirror's long floats.
pub spec fn is_turned_from(turned: [Row], rows: [Row], limit: FloatLimit) -> Bool {
  mirror = mirrored(rows)
  (if never_snags(mirror, limit) { turned == mirror })
    and (if no_accent_snags(mirror, limit) { is_faithful(turned, mirror, limit) })
    and turned.size == mirror.size
    and every row in 0..mirror.size {
      turned[row].size == mirror[row].size and every column, stitch in mirror[row] {
        turned[row][column].is_motif == stitch.is_motif
          and if stitch.is_accent and not is_in_snag(mirror, row, column, limit) {
            turned[row][column].is_accent
          }
      }
    }
}

spec fn no_accent_snags(rows: [Row], limit: FloatLimit) -> Bool {
  every row in 0..rows.size {
    every column, stitch in rows[row] {
      not (stitch.is_accent and is_in_snag(rows, row, column, limit))
    }
  }
}

// An accent at the edge of the background can run on into the motif of the next round. Moving it is
// enough to break that float, so it's taken out here, and its round is mended again.
fn without_snagging_accents(rows: [Row], limit: FloatLimit) -> List<Row> {
  List.filled_by(rows.size, row => List.filled_by(rows[row].size, column => {
    stitch = rows[row][column]
    if stitch.is_accent and is_in_snag(rows, row, column, limit) {
      Stitch { is_motif: stitch.is_motif }
    } else {
      stitch
    }
  }))
}

// Whether each accent in the motif is on a float that would be too long without any accents.
pub fn needs_its_motif_accents(rows: [Row], limit: FloatLimit) -> Bool {
  drawn = without_accents(rows)
  for row, stitches in rows {
    for column, stitch in stitches {
      if stitch.is_motif and stitch.is_accent and not is_in_snag(drawn, row, column, limit) {
        return false
      }
    }
  }

  true
}
