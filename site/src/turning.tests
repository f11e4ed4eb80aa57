import ./helpers/repeats { every_repeat }
import ./helpers/row_text { lines_of, longest_float, rows_of }
import ./knitting { knit }
import ./motifs { Motif }

fn turned(lines: [Str], limit: FloatLimit) -> List<Text> { lines_of(turn(rows_of(lines), limit)) }

test "each round is backwards, accents and all" {
  expect turned(["##.#..*....", "###o##.#..#"], 5) == ["....*..#.##", "#..#.##o###"]
}

test "an accent that only the old join needed is mirrored too" {
  expect turned(["##.*.", "...##"], 5) == [".*.##", "##..."]
}

test "a float that the mirror would make across the join gets one accent, near its middle" {
  expect turned([".....##", "##....."], 10) == ["##.....", ".....##"]
  expect turned([".....##", "##....."], 6) == ["##...*.", ".....##"]
}

test "an accent that would run on into the motif is moved, and the motif is spared" {
  expect turned(["*....#..*.", ".####o####"], 4) == [".*..#..*..", "####o####."]
}

test "a motif that's itself too wide across the new join gets the accent" {
  expect turned(["###..", "..###"], 5) == ["..#o#", "###.."]
}

test "every shape turns, and only leaves the mirror at a join that would snag" {
  set_time_limit(180s)
  motif = each(Motif.all)
  for (shape, stitch_count, limit) in every_repeat(motif) {
    fabric = knit(motif, shape, stitch_count, limit)
    expect_turned(fabric.turned().rows, fabric.rows, limit)
  }
}

fn expect_turned(after: [Row], before: [Row], limit: Int) {
  mirror = before.map(row => List.filled_by(row.size, at => row[row.size - 1 - at]))
  snagging = List
    .filled_by(mirror.size - 1, row => row)
    .filter(row => longest_float(mirror[row..row + 2], 1) > limit)
  for row, stitches in after {
    expect stitches == mirror[row] or snagging.has(row) or snagging.has(row - 1)
  }

  expect longest_float(after, 2) <= limit
  expect count_accents(after) <= count_accents(before) + snagging.size
}

fn count_accents(rows: [Row]) -> Int { rows.sum(row => row.count(stitch => stitch.is_accent)) }
