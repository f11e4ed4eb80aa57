import ./helpers/row_text { lines_of }

test "a contour stretches, and keeps its height" {
  expect lines_of(Contour.zigzag.draw(4)) == ["#...", ".#.#", "..#."]
  expect lines_of(Contour.zigzag.draw(6)) == ["#.....", ".##.##", "...#.."]
}

test "a hill meets the next one without a cliff" {
  width = each(14..=48)
  rows = Contour.downs.draw(width)
  heights = List.filled_by(width, column => rows.count(row => row[column].is_motif))
  expect heights.min() == 1 and heights.max() == 7
  for column in 0..width {
    expect (heights[column] - heights[(column + 1) % width]).abs() <= 2
  }
}
