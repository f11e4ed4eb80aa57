// Finds the floats behind a band by following the needles, for the page to draw and measure.
import ./stitches { Row, is_stranded }

// A loose strand, which passes behind `length` stitches. `start` counts stitches from the beginning
// of the band, and a float may run on over the join into the next round.
pub data Float { start: Int, length: Int, is_motif_yarn: Bool }

pub fn trace_floats(rows: [Row], stitch_count: Int) -> List<Float> {
  var found = List<Float>()
  for round, row in rows {
    if not is_stranded(row) { continue }
    for at in 0..stitch_count {
      carry(edit found, round * stitch_count + at, not row[at % row.size].takes_motif_yarn())
    }
  }

  found
}

// Carries a yarn behind one more stitch.
fn carry(edit found: List<Float>, position: Int, is_motif_yarn: Bool) {
  if edit found.last() is some(float)
      and float.is_motif_yarn == is_motif_yarn
      and float.start + float.length == position {
    float.length += 1
  } else {
    found.push(Float { start: position, length: 1, is_motif_yarn })
  }
}

pub fn longest(found: [Float]) -> Int { found.map(float => float.length).max() else 0 }
