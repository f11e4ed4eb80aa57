// The proofs only cover calls that return, so some tests try every repeat that she can get.
import ../fit { Fit, StitchCount }
import ../motifs { Motif, Shape }
import ../snags { FloatLimit }

// Each of the motif's shapes at each limit, with the first stitch count that gives each repeat.
pub fn every_repeat(motif: Motif) -> List<(Shape, StitchCount, FloatLimit)> {
  var found = List<(Shape, StitchCount, FloatLimit)>()
  for shape in motif.shapes() {
    var tried = List<Fit>()
    for stitch_count in 32..=240 {
      repeat = fit.best(stitch_count, shape.room())
      if tried.has(repeat) { continue }
      tried.push(repeat)
      for limit in 4..=12 { found.push((shape, stitch_count, limit)) }
    }
  }

  found
}

expect Motif.all.sum(motif => every_repeat(motif).size) == 24_651
