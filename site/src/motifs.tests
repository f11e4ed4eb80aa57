import ./pictures { lines_of }
import ./stitches { is_stranded }

test "a repeat lays its copies side by side, between plain rounds" {
  drawn = Motif.path.draw(:respaced(["#.#\n.#."]), Fit { width: 9, copies: 2 })
  expect lines_of(drawn) == [".........", "..#...#..", ".#.#.#.#.", "........."]
}

test "every shape fills its repeat at its tightest, and shows something" {
  motif = each(Motif.all)
  for shape in motif.shapes() {
    width = shape.room().least
    drawn = motif.draw(shape, Fit { width, copies: 1 })
    expect drawn.all(row => row.size == width) and drawn.any(row => is_stranded(row))
  }
}

test "every shape can be drawn for every stitch count" {
  set_time_limit(120s)
  motif = each(Motif.all)
  for shape in motif.shapes() {
    for stitch_count in 32..=240 {
      repeat = fit.best(stitch_count, shape.room())
      expect motif.draw(shape, repeat).all(row => row.size == repeat.width)
    }
  }
}
