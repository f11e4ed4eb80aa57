// Writes stitches as SVG paths, in which one stitch is one unit. A path holds many stitches, which
// keeps a scarf of twenty thousand down to a few dozen elements.
import ./fabric { Fabric }
import ./stitches { Stitch }

// Some stitches of every round: `count` of them, starting `from` stitches after the join.
pub data Span { from: Int, count: Int }

// Stitches side by side in a picture, where x runs to the right and y runs down.
pub data Bar { x: Int, y: Int, length: Int }

// Knitting grows upward and to the left, so a span's first stitch is at the bottom right.
pub fn bars(fabric: Fabric, span: Span, is_wanted: fn(Stitch) -> Bool) -> List<Bar> {
  var found = List<Bar>()
  for y in 0..fabric.rows.size {
    for x in 0..span.count {
      stitch = fabric.stitch(fabric.rows.size - 1 - y, span.from + span.count - 1 - x)
      if not is_wanted(stitch) { continue }
      if edit found.last() is some(bar) and bar.y == y and bar.x + bar.length == x {
        bar.length += 1
      } else {
        found.push(Bar { x, y, length: 1 })
      }
    }
  }

  found
}

pub fn motif_bars(fabric: Fabric, span: Span) -> List<Bar> {
  bars(fabric, span, stitch => stitch.takes_motif_yarn())
}

// Each stitch is a V, whose point dips half a unit into the round below.
pub fn chevrons(found: [Bar], height: Int = 1) -> Text {
  found
    .map(bar => {
      (top, bottom) = ("l.5 .5 .5-.5".repeat(bar.length), "l-.5 .5-.5-.5".repeat(bar.length))
      "M{bar.x} {bar.y}{top}v{height}{bottom}z"
    })
    .join("")
}
