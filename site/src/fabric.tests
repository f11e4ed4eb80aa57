import ./helpers/row_text { lines_of, rows_of }

test "a fabric is its mended repeat, all the way round" {
  fabric = Fabric(rows_of(["#......."]), 8, 32, 5)
  expect lines_of(fabric.rows) == ["#..*...."]
  expect fabric.repeats() == 4 and fabric.count(stitch => stitch.is_accent) == 4
  expect fabric.stitch(0, 24).is_motif and fabric.stitch(0, -5).is_accent
}
