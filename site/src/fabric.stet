// A band's stitches, ready to knit. Its claims hold for every band that the page can show.
import ./fit { StitchCount }
import ./mending { Place, keeps_outlines }
import ./snags { FloatLimit, never_snags }
import ./stitches { Row, Stitch, has_plain_edges, is_drawing, without_accents }
import ./turning { is_turned_from, needs_its_motif_accents }

// `rows` is one repeat, from the bottom up, and is `width` stitches wide.
pub type Fabric {
  pub readonly rows: List<Row>,
  pub readonly width: Int,
  pub readonly stitch_count: StitchCount,
  pub readonly limit: FloatLimit,
}
  claim @width >= 1 and every row in @rows { row.size == @width }
  claim @stitch_count % @width == 0
  claim never_snags(@rows, @limit)
  claim keeps_outlines(@rows)

pub fn Fabric.new(
  drawn: List<Row>,
  width: Int,
  stitch_count: StitchCount,
  limit: FloatLimit,
  wishes: [Place] = [],
) -> Fabric {
  proved require width >= 1 and stitch_count % width == 0
  require is_drawing(drawn) and drawn.all(row => row.size == width)
  claim result.width == width and result.stitch_count == stitch_count and result.limit == limit
  claim mending.is_faithful(result.rows, drawn, limit)

  Fabric { rows: mending.mend(drawn, limit, wishes), width, stitch_count, limit }
}

// The same band, facing the other way.
pub fn Fabric.turned(self) -> Fabric {
  claim result.width == @width and result.stitch_count == @stitch_count and result.limit == @limit
  claim is_turned_from(result.rows, @rows, @limit)
  claim needs_its_motif_accents(result.rows, @limit)
  claim if has_plain_edges(@rows) { has_plain_edges(result.rows) }

  Fabric { ..self, rows: turning.turn(@rows, @limit) }
}

pub fn Fabric.repeats(self) -> Int {
  claim result * @width == @stitch_count

  @stitch_count / @width
}

// The stitch that's `at` stitches round the tube from the join. A negative `at` counts backward.
pub fn Fabric.stitch(self, row: Int, at: Int) -> Stitch {
  require 0 <= row < @rows.size

  @rows[row][at.floor_mod(@width)]
}

// Counts the stitches of one kind, all the way round.
pub fn Fabric.count(self, is_wanted: fn(Stitch) -> Bool) -> Int {
  @repeats() * @rows.sum(row => row.count(stitch => is_wanted(stitch)))
}

// The repeat as it was before its accents were added.
pub fn Fabric.as_drawn(self) -> List<Row> { without_accents(@rows) }
