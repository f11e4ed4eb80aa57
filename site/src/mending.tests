import ./helpers/row_text { lines_of, longest_float, rows_of }
import ./stitches { Stitch }

fn mended(lines: [Str], limit: FloatLimit, wishes: [Place] = []) -> List<Text> {
  lines_of(mend(rows_of(lines), limit, wishes))
}

test "a float at the limit is left, and one past it is broken" {
  expect mended(["#....."], 5) == ["#....."]
  expect mended(["#......"], 5) == ["#..*..."]
}

test "a row in one yarn has no floats to break" {
  expect mended(["........", "########"], 4) == ["........", "########"]
}

test "the two ends of a row make one float" { expect mended(["...#..."], 5) == ["...#.*."] }

test "the end of one round and the start of the next make one float" {
  expect mended(["##...", "...##"], 5) == ["##.*.", "...##"]
}

test "a motif is only touched where the motif itself is too wide" {
  expect mended(["#####......"], 5) == ["#####..*..."]
  expect mended(["######.."], 5) == ["##o###.."]
}

test "a wish is granted if it breaks a long float" {
  expect mended(["#......."], 5, [Place { row: 0, column: 4 }]) == ["#...*..."]
}

test "a wish is refused in a narrow motif, on an outline, or off the chart" {
  wishes = [0, 1, 2, 3, 8, 9, -1].map(column => Place { row: 0, column })
  expect mended(["###......"], 5, wishes) == ["###..*..."]
}

type Small = Int where 0 <= it < 24

test "no drawing and no wishes leave a long float" (
  limit: FloatLimit,
  last: Small,
  outlines: List<(Small, Small, Small)>,
  wishes: List<(Small, Small)>,
) {
  drawn = outlines.map(((a, b, c)) => {
    List.filled_by(last + 1, column => Stitch {
      is_motif: [a, b, c].count(at => at <= column) % 2 == 1,
    })
  })

  rows = mend(drawn, limit, wishes.map(((row, column)) => Place { row, column }))
  expect longest_float(rows, 3) <= limit
}
