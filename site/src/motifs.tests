import ./helpers/row_text { lines_of }
import ./stitches { is_stranded }

test "a repeat lays its copies side by side, between plain rounds" {
  drawn = Motif.path.draw(:respaced(["#.#\n.#."]), Fit { width: 9, copies: 2 })
  expect lines_of(drawn) == [".........", "..#...#..", ".#.#.#.#.", "........."]
}

test "every shape fills its repeat at its tightest, and shows something" {
  motif = each(Motif.all)
  for shape in motif.shapes() {
    width = shape.room().least
    drawn = motif.draw(shape, Fit { width, copies: 1 })
    expect drawn.all(row => row.size == width) and drawn.any(row => is_stranded(row))
  }
}

test "every shape can be drawn for every stitch count, with its figures whole" {
  set_time_limit(120s)
  motif = each(Motif.all)
  for shape in motif.shapes() {
    for stitch_count in 32..=240 {
      repeat = fit.best(stitch_count, shape.room())
      drawn = motif.draw(shape, repeat)
      expect drawn.all(row => row.size == repeat.width) and drawn.size == motif.rounds(shape)

      // A figure that was clipped, or overlapped by the next, would have lost a stitch.
      if shape is :respaced(parts) {
        in_one_copy = parts.sum(figure => figure.bytes.count(mark => mark == '#'))
        ground = if motif.is_grounded { 2 * repeat.width } else { 0 }
        expect drawn.sum(row => row.count(it => it.is_motif))
          == repeat.copies * in_one_copy + ground
      }
    }
  }
}

// The figures and contours that a band of this name may begin with.
fn subjects(motif: Motif) -> (List<Text>, List<Contour>) {
  match motif {
    :trout => ([art.trout], [])
    :boats => ([art.boat, art.dinghy], [])
    :flowers => ([art.tulip, art.daisy], [])
    :hares => ([art.hare], [])
    :sheep => ([art.ewe, art.staring_ewe, art.lamb], [])
    :cottages => ([art.cottage, art.gable], [])
    :deer => ([art.stag], [])
    :firs => ([art.fir, art.spruce], [])
    :hills => ([], [:downs, :knolls, :furrows])
    :mountains => ([], [:snowcaps, :ridges])
    :birds => ([art.dove, art.gull], [])
    :clouds => ([art.cloud], [])
    :stars => ([art.star, art.moon], [])
    :water => ([], [:ripples, :swell])
    :fence => ([], [:pickets, :stones])
    :path => ([art.pebble], [:zigzag])
  }
}

test "every style of a motif shows what its name says" {
  motif = each(Motif.all)
  (own_figures, own_contours) = subjects(motif)
  for shape in motif.shapes() {
    expect match shape {
      :respaced(parts) => own_figures.has(parts[0])
      :stretched(contour) => own_contours.has(contour)
    }
  }
}
