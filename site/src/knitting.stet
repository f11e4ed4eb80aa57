// Takes a motif all the way to a fabric: fits it to the tube, draws it, and mends its floats.
import ./fabric { Fabric }
import ./fit { StitchCount }
import ./motifs { Motif, Shape }
import ./placement
import ./snags { FloatLimit }
import ./stitches { has_plain_edges }

pub fn knit(motif: Motif, shape: Shape, stitch_count: StitchCount, limit: FloatLimit) -> Fabric {
  claim result.stitch_count == stitch_count and result.limit == limit
  claim has_plain_edges(result.rows)

  repeat = fit.best(stitch_count, shape.room())
  drawn = motif.draw(shape, repeat)
  Fabric(drawn, repeat.width, stitch_count, limit, placement.suggest(drawn, limit))
}
