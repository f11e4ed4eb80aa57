import ./helpers/row_text { rows_of }

test "the first stitch of the first round is drawn at the bottom right" {
  fabric = Fabric(rows_of(["#...", ".##."]), 4, 32, 7)
  expect motif_bars(fabric, Span { from: 0, count: 4 })
    == [Bar { x: 1, y: 0, length: 2 }, Bar { x: 3, y: 1, length: 1 }]
  expect motif_bars(fabric, Span { from: -1, count: 2 }) == [Bar { x: 0, y: 1, length: 1 }]
}

test "a strand climbs where it crosses the join, and is cut at the edge of the picture" {
  fabric = Fabric(rows_of(["#...", ".##."]), 4, 32, 7)
  span = Span { from: -4, count: 8 }
  expect strands(fabric, span, [Float { start: 29, length: 5, is_motif_yarn: true }])
    == "M7 1.4q-2.5 0.35 -5 -1"
  expect strands(fabric, span, [Float { start: 35, length: 2, is_motif_yarn: true }])
    == "M1 0.4q-0.5 0.07 -1 0"
  expect strands(fabric, span, [Float { start: 9, length: 3, is_motif_yarn: true }]) == ""
}

// The page's tests only read where each shape starts and how long it is, so this pins the rest.
test "a bar is drawn one stitch high, with a ring in the middle of each of its stitches" {
  found = [Bar { x: 3, y: 5, length: 2 }]
  expect squares(found) == "M3 5h2v1h-2z"
  circle = "a.22 .22 0 1 0 .44 0a.22 .22 0 1 0-.44 0"
  expect rings(found) == "M3 5m.28 .5{circle}m.72-.5m.28 .5{circle}m.72-.5"
  expect chevrons(found) == "M3 5l.5 .5 .5-.5l.5 .5 .5-.5v1l-.5 .5-.5-.5l-.5 .5-.5-.5z"
  expect rules(2, 1) == "M0 0h2M0 1h2M0 0v1M1 0v1M2 0v1"
}
