import ./helpers/row_text { lines_of, rows_of }

fn placed(lines: [Str], limit: FloatLimit) -> List<Text> {
  drawn = rows_of(lines)
  lines_of(mending.mend(drawn, limit, suggest(drawn, limit)))
}

test "one accent goes in the middle of its run, even across the join" {
  expect placed(["....#######..."], 5) == ["*...###o###..."]
}

test "accents in the sky are staggered, so that they don't make a stripe" {
  expect placed(["#...........", "#...........", "#..........."], 5)
    == ["#.....*.....", "#...*...*...", "#.....*....."]
}

test "each spacing breaks its run, and needs every accent that it has" {
  limit: FloatLimit = each(4..=12)
  for length in limit + 1..60 {
    expect not spacings(length, limit).is_empty()
    for offsets in spacings(length, limit) {
      stops = [-1] + offsets + [length]
      for at in 1..stops.size { expect 1 <= stops[at] - stops[at - 1] - 1 <= limit }
      for at in 2..stops.size { expect stops[at] - stops[at - 2] - 1 > limit }
    }
  }
}
