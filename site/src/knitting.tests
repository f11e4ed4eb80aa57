import fnv
import ./floats
import ./helpers/repeats { every_repeat }
import ./helpers/row_text { lines_of, longest_float }

test "every motif knits on any tube" (
  motif: Motif,
  style: u8,
  stitch_count: StitchCount,
  limit: FloatLimit,
) {
  shapes = motif.shapes()
  fabric = knit(motif, shapes[style % shapes.size], stitch_count, limit)
  longest = longest_float(fabric.rows, fabric.repeats())
  expect 1 <= longest <= limit
  expect floats.longest(floats.trace_floats(fabric.rows, stitch_count)) == longest
}

test "every shape knits for every stitch count and every limit" {
  set_time_limit(180s)
  motif = each(Motif.all)
  for (shape, stitch_count, limit) in every_repeat(motif) {
    expect 1 <= longest_float(knit(motif, shape, stitch_count, limit).rows, 2) <= limit
  }
}

// A saved design knows a style by its place, so redrawing one changes scarves that are half
// knitted.
test "every style keeps its stitches" {
  var charts = List<Text>()
  for motif in Motif.all {
    for shape in motif.shapes() {
      charts += lines_of(knit(motif, shape, 96, 5).rows) + lines_of(knit(motif, shape, 43, 7).rows)
    }
  }

  expect fnv.hash_32(charts.join("\n")) == 3965523445
}
