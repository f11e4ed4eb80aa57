import ./floats
import ./pictures { longest_float }

test "every motif knits on any tube" (
  motif: Motif,
  way: u8,
  stitch_count: StitchCount,
  limit: FloatLimit,
) {
  shapes = motif.shapes()
  fabric = knit(motif, shapes[way % shapes.size], stitch_count, limit)
  longest = longest_float(fabric.rows, fabric.repeats())
  expect 1 <= longest <= limit
  expect floats.longest(floats.trace_floats(fabric.rows, stitch_count)) == longest
}
