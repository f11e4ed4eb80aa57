import ./art
import ./helpers/row_text { lines_of }

test "a figure is centered, and its rows run from the bottom up" {
  expect lines_of(draw(["#.#\n.#."], 7)) == ["...#...", "..#.#.."]
}

test "more width goes to the gaps, and the figures keep their shapes" {
  expect lines_of(draw(["##", "#"], 5)) == [".##.#"]
  expect lines_of(draw(["##", "#"], 12)) == ["...##....#.."]
}

test "figures of different heights stand on the same row" {
  expect lines_of(draw(["#.#\n.#.", "#"], 6)) == ["..#..#", ".#.#.."]
}

expect room([art.fir, art.sapling]) == Room { least: 16, natural: 18 }
