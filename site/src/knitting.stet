// Takes a motif all the way to a fabric: fits it to the tube, draws it, and mends its floats.
import ./fabric { Fabric }
import ./fit { StitchCount }
import ./mending { is_faithful }
import ./motifs { Motif, Shape }
import ./placement
import ./snags { FloatLimit, is_in_snag }
import ./stitches { Row, has_plain_edges, is_drawing, without_accents }
import ./turning { is_turned_from, mirrored }

pub fn knit(motif: Motif, shape: Shape, stitch_count: StitchCount, limit: FloatLimit) -> Fabric {
  claim result.stitch_count == stitch_count and result.limit == limit
  claim has_plain_edges(result.rows)
  claim is_knitted_from(result, drawing(motif, shape, stitch_count))

  repeat = fit.best(stitch_count, shape.room())
  drawn = motif.draw(shape, repeat)
  Fabric(drawn, repeat.width, stitch_count, limit, placement.suggest(drawn, limit))
}

// The same band, facing the other way.
pub fn knit_turned(
  motif: Motif,
  shape: Shape,
  stitch_count: StitchCount,
  limit: FloatLimit,
) -> Fabric {
  spec unturned = knit(motif, shape, stitch_count, limit)
  claim result.stitch_count == stitch_count and result.limit == limit
  claim result.width == unturned.width and is_turned_from(result.rows, unturned.rows, limit)
  claim has_plain_edges(result.rows)
  claim spares_drawing(result, mirrored(drawing(motif, shape, stitch_count)))

  fabric = knit(motif, shape, stitch_count, limit)
  turned = fabric.turned()
  spec drawn = mirrored(drawing(motif, shape, stitch_count))
  prove identical(without_accents(turned.rows), drawn)
  turned
}

// One repeat of the motif, fitted to the tube, before any accents.
pub spec fn drawing(motif: Motif, shape: Shape, stitch_count: StitchCount) -> [Row] {
  motif.draw(shape, fit.best(stitch_count, shape.room()))
}

// The fabric is this drawing, but for accents on floats that were too long as it was drawn.
pub spec fn is_knitted_from(fabric: Fabric, drawn: [Row]) -> Bool {
  is_drawing(drawn) and is_faithful(fabric.rows, drawn, fabric.limit)
}

// The fabric is this drawing but for its accents, and those in the motif are on floats that were
// too long as it was drawn.
pub spec fn spares_drawing(fabric: Fabric, drawn: [Row]) -> Bool {
  is_drawing(drawn) and fabric.rows.size == drawn.size and every row in 0..drawn.size {
    fabric.rows[row].size == drawn[row].size and every column, stitch in fabric.rows[row] {
      stitch.is_motif == drawn[row][column].is_motif
        and if stitch.is_motif and stitch.is_accent { is_in_snag(drawn, row, column, fabric.limit) }
    }
  }
}
