// Proposes where a valley should gain a band, so that it still looks grown.
import random { Rng }
import ./coloring
import ./motifs { Motif }
import ./valley { Look, choose_border, staples }
import ./yarns { Basket, Pair }

// Every style of every motif. The yarns are stand-ins, since they depend on where a band goes.
const all_looks: List<Look> = Motif.all.flat_map(
  motif => List.filled_by(motif.styles().size, style => Look {
    motif,
    style: u8(style),
    yarns: Pair { motif: :a, background: :b },
  })
)

// The rounds in the tallest band that there is.
pub const tallest = all_looks.map(look => look.rounds()).max() else panic("there are motifs")

// Returns a new band of `least` to `most` rounds, and the position that it should take. A scene has
// at least `pace` rounds if it can.
pub fn sprout(
  looks: [Look],
  least: Int,
  most: Int,
  pace: Int,
  basket: Basket,
  edit rng: Rng,
) -> (Int, Look) {
  claim least <= result.1.rounds() <= most and result.1.yarns.is_in(basket)

  motifs = looks.map(look => look.motif)
  border_at = place_border(motifs)
  border = choose_border(border_at, motifs.size + 1, edit rng)
  is_border_due = 3 * motifs.count(motif => motif.is_border()) <= motifs.size

  // A border comes first if one is due, and then the scenes that the valley has least of.
  var fitting = all_looks.filter(look => least <= look.rounds() <= most)
  rng.shuffle(edit fitting)
  chosen = fitting.min_by(
    candidate => (
      not (is_border_due and candidate.motif == border),
      candidate.motif.is_border(),
      if candidate.motif.is_border() {
        candidate.motif != border
      } else {
        candidate.rounds() < pace
      },
      motifs.count(motif => motif == candidate.motif),
      looks.count(look => look.motif == candidate.motif and look.style == candidate.style),
    )
  ) else panic("bands come in enough heights to reach any target")

  at = if chosen.motif.is_border() { border_at } else { place_scene(chosen.motif, motifs) }
  pairs = looks.map(look => look.yarns)
  yarns = coloring.pick(chosen.motif, basket, pairs[..at], edit rng, above: pairs.get(at))
  (at, Look { ..chosen, yarns })
}

fn place_border(motifs: [Motif]) -> Int {
  best_place(motifs, at => rhythm_faults(motifs[..at] + [Motif.path] + motifs[at..]))
}

fn place_scene(scene: Motif, motifs: [Motif]) -> Int {
  best_place(motifs, at => {
    100 * misplacement(scene, motifs[..at], motifs[at..])
      + rhythm_faults(motifs[..at] + [scene] + motifs[at..])
  })
}

// Nothing goes under the border that a valley starts with.
fn best_place(motifs: [Motif], cost: fn(Int) -> Int) -> Int {
  lowest = if motifs[0].is_border() { 1 } else { 0 }
  var best = lowest, least = cost(lowest)
  for at in lowest + 1..=motifs.size {
    here = cost(at)
    if here < least { (best, least) = (at, here) }
  }

  best
}

// Weighs the scenes that would be on the wrong side of this one. A staple below it counts least,
// since those wander downhill. She may have added land above the sky, but new land stays under it.
fn misplacement(scene: Motif, below: [Motif], above: [Motif]) -> Int {
  too_high = below.filter(motif => not motif.is_border() and Int(motif.zone) > Int(scene.zone))
  too_low = above.count(motif => not motif.is_border() and Int(motif.zone) < Int(scene.zone))
  strays = 3 * (too_high.size + too_low) - 2 * too_high.count(motif => staples.has(motif))
  if is_sky(scene) { return strays }
  strays + below.count(is_sky) * if above.any(is_sky) { 12 } else { 1000 }
}

// How far a valley is from starting with a border, having two scenes after each, and never showing
// a motif twice running.
fn rhythm_faults(motifs: [Motif]) -> Int {
  var total = 0, missing = 0
  for at, motif in motifs {
    if at > 0 and motif == motifs[at - 1] { total += 1 }
    if motif.is_border() {
      total += missing * missing
      missing = 2
    } else {
      missing -= 1
    }
  }

  total + missing * missing
}

fn is_sky(motif: Motif) -> Bool { motif.zone is :sky | :night }
