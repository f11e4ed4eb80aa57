// Writes stitches as SVG paths, in which one stitch is one unit. A path holds many stitches, which
// keeps a scarf of twenty thousand down to a few dozen elements.
import ./fabric { Fabric }
import ./floats { Float }
import ./stitches { Stitch }

// Some stitches of every round: `count` of them, starting `from` stitches after the join.
pub data Span { from: Int, count: Int }

// Stitches side by side in a picture, where x runs to the right and y runs down.
pub data Bar { x: Int, y: Int, length: Int }

pub spec fn is_covered(found: [Bar], x: Int, y: Int) -> Bool {
  any bar in found { bar.y == y and bar.x <= x < bar.x + bar.length }
}

// Knitting grows upward and to the left, so a span's first stitch is at the bottom right.
fn stitch_at(fabric: Fabric, span: Span, x: Int, y: Int) -> Stitch {
  fabric.stitch(fabric.rows.size - 1 - y, span.from + span.count - 1 - x)
}

fn bars(fabric: Fabric, span: Span, is_wanted: fn(Stitch) -> Bool) -> List<Bar> {
  claim every y in 0..fabric.rows.size {
    every x in 0..span.count {
      is_covered(result, x, y) == is_wanted(stitch_at(fabric, span, x, y))
    }
  }

  var found = List<Bar>()
  for y in 0..fabric.rows.size {
    invariant every bar in found { bar.length >= 1 }
    invariant every down in 0..fabric.rows.size {
      every across in 0..span.count {
        is_covered(found, across, down)
          == (down < y and is_wanted(stitch_at(fabric, span, across, down)))
      }
    }

    for x in 0..span.count {
      invariant every bar in found { bar.length >= 1 }
      invariant every down in 0..fabric.rows.size {
        every across in 0..span.count {
          is_done = down < y or (down == y and across < x)
          is_covered(found, across, down)
            == (is_done and is_wanted(stitch_at(fabric, span, across, down)))
        }
      }

      if is_wanted(stitch_at(fabric, span, x, y)) { cover(edit found, x, y) }
    }
  }

  found
}

fn cover(edit found: List<Bar>, x: Int, y: Int) {
  proved require every bar in found { bar.length >= 1 }
  claim every bar in found { bar.length >= 1 }
  claim every across: Int {
    every down: Int {
      is_covered(found, across, down)
        == (is_covered(old found, across, down) or (across == x and down == y))
    }
  }

  if edit found.last() is some(bar) and bar.y == y and bar.x + bar.length == x {
    bar.length += 1
  } else {
    found.push(Bar { x, y, length: 1 })
  }
}

pub fn motif_bars(fabric: Fabric, span: Span) -> List<Bar> {
  bars(fabric, span, stitch => stitch.takes_motif_yarn())
}

// The motif as it was before its accents were added.
pub fn drawn_bars(fabric: Fabric, span: Span) -> List<Bar> {
  bars(fabric, span, stitch => stitch.is_motif)
}

pub fn accent_bars(fabric: Fabric, span: Span) -> List<Bar> {
  bars(fabric, span, stitch => stitch.is_accent)
}

pub fn squares(found: [Bar]) -> Text {
  found.map(bar => "M{bar.x} {bar.y}h{bar.length}v1h-{bar.length}z").join("")
}

// The lines between a chart's squares.
pub fn rules(width: Int, height: Int) -> Text {
  across = List.filled_by(height + 1, y => "M0 {y}h{width}")
  down = List.filled_by(width + 1, x => "M{x} 0v{height}")
  (across + down).join("")
}

// A small circle in the middle of each stitch.
pub fn rings(found: [Bar]) -> Text {
  ring = "m.28 .5a.22 .22 0 1 0 .44 0a.22 .22 0 1 0-.44 0m.72-.5"
  found.map(bar => "M{bar.x} {bar.y}{ring.repeat(bar.length)}").join("")
}

// Each stitch is a V, whose point dips half a unit into the round below.
pub fn chevrons(found: [Bar], height: Int = 1) -> Text {
  found
    .map(bar => {
      (top, bottom) = ("l.5 .5 .5-.5".repeat(bar.length), "l-.5 .5-.5-.5".repeat(bar.length))
      "M{bar.x} {bar.y}{top}v{height}{bottom}z"
    })
    .join("")
}

// Draws the floats behind a span that has the join in it. One that crosses the join climbs a round.
pub fn strands(fabric: Fabric, span: Span, found: [Float]) -> Text {
  around = fabric.stitch_count
  var path = ""
  for float in found {
    round = float.start / around
    for join in [round * around, (round + 1) * around] {
      left_edge = join + span.from + span.count
      (start, end) =
        (max(float.start, join + span.from), min(float.start + float.length, left_edge))
      if start >= end { continue }

      sag = F64(end - start) * (if float.length > fabric.limit { 0.22 } else { 0.07 })
      y = fabric.rows.size - 1 - start / around
      climb = (end - 1) / around - start / around
      path.add(
        "M{left_edge - start} {y}.4q{F64(start - end) / 2.0} {sag.to_fixed(2)} {start - end} {-climb}"
      )
    }
  }

  path
}
