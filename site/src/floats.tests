import ./helpers/row_text { rows_of }

test "a float runs on over the join" {
  expect trace_floats(rows_of(["#..", ".##"]), 3) == [
    Float { start: 0, length: 1, is_motif_yarn: false },
    Float { start: 1, length: 3, is_motif_yarn: true },
    Float { start: 4, length: 2, is_motif_yarn: false },
  ]
}

test "a round in one yarn has no floats, and ends those before it" {
  expect longest(trace_floats(rows_of(["....", "####"]), 8)) == 0
  expect longest(trace_floats(rows_of(["#...", "....", "...#"]), 8)) == 3
}

test "an accent ends a float" {
  expect longest(trace_floats(rows_of(["##o##..*..."]), 22)) == 3
}
