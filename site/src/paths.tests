import ./pictures { rows_of }

test "the first stitch of the first round is drawn at the bottom right" {
  fabric = Fabric(rows_of(["#...", ".##."]), 4, 32, 7)
  expect motif_bars(fabric, Span { from: 0, count: 4 })
    == [Bar { x: 1, y: 0, length: 2 }, Bar { x: 3, y: 1, length: 1 }]
  expect motif_bars(fabric, Span { from: -1, count: 2 }) == [Bar { x: 0, y: 1, length: 1 }]
}
