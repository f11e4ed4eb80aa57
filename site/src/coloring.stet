// Picks a band's two yarns from whatever is in the basket.
import colors { Color }
import random { Rng }
import ./motifs { Motif }
import ./yarns { Basket, Pair, hex, letters_in }

// Below this contrast, a motif is hard to make out in wool.
pub const clear_contrast = 2.5

// `below` has the yarns of the bands under this one, from the bottom up. `above` is for a band
// that goes in under another.
pub fn pick(
  motif: Motif,
  basket: Basket,
  below: [Pair],
  edit rng: Rng,
  above: Pair? = none,
) -> Pair {
  claim result.is_in(basket)

  pairs = pairs_in(basket)
  var best = 0, least = F64.infinity()
  for index, pair in pairs {
    cost = awkwardness(motif, pair, basket, below, above) + 0.6 * rng.float()
    if cost < least { (best, least) = (index, cost) }
  }

  pairs[best]
}

// How poorly these yarns suit a band in this place.
pub fn awkwardness(motif: Motif, pair: Pair, basket: Basket, below: [Pair], above: Pair?) -> F64 {
  merging = if above?.background == pair.background { 0.3 } else { 0.0 }
  murkiness(pair, basket) + oddness(motif, pair, basket) + clash(motif, pair, below) + merging
}

pub fn pairs_in(basket: Basket) -> List<Pair> {
  claim every pair: Pair { result.has(pair) == pair.is_in(basket) }

  var pairs = List<Pair>()
  letters = letters_in(basket)
  for done, motif in letters {
    invariant every pair: Pair {
      pairs.has(pair) == (letters[..done].has(pair.motif) and letters.has(pair.background))
    }

    for paired, background in letters {
      invariant every pair: Pair {
        pairs.has(pair)
          == ((letters[..done].has(pair.motif) and letters.has(pair.background))
            or (pair.motif == motif and letters[..paired].has(pair.background)))
      }

      if motif != background { pairs.push(Pair { motif, background }) }
    }
  }

  pairs
}

// A pair that's hard to read loses to any pair that isn't.
fn murkiness(pair: Pair, basket: Basket) -> F64 {
  contrast = pair.contrast(basket)
  if contrast < clear_contrast { 1000.0 / contrast } else { 0.5 / contrast }
}

// How far the yarns are from the colors that the motif has in nature.
fn oddness(motif: Motif, pair: Pair, basket: Basket) -> F64 {
  (figure, backdrop) = natural_colors(motif)
  distance(basket[pair.motif].color, hex(figure))
    + distance(basket[pair.background].color, hex(backdrop))
}

table natural_colors(motif: Motif) -> (Str, Str) {
  :trout or :boats or :water => ("#dfeaf0", "#24476b")
  :flowers or :cottages      => ("#a33a3a", "#efe3c0")
  :hares or :deer            => ("#6b4028", "#e8d9a8")
  :sheep                     => ("#ffffff", "#35663c")
  :firs or :hills            => ("#2b5e3a", "#dbe8e4")
  :mountains                 => ("#2c3c5c", "#c9e0ee")
  :birds                     => ("#3a4658", "#b8d6e6")
  :clouds                    => ("#ffffff", "#3f6c9c")
  :stars                     => ("#f2d880", "#141f3d")
  :fence or :path            => ("#a98a58", "#a08a70")
}

// Hills and trees look best when they rise out of the band below. Other bands should stand apart
// from it, and every yarn should get its turn.
fn clash(motif: Motif, pair: Pair, below: [Pair]) -> F64 {
  last = below.last() else return 0.0
  uses =
    below.count(other => other.has(pair.motif)) + below.count(other => other.has(pair.background))
  var cost = 0.07 * F64(uses)
  if motif.is_grounded and pair.motif != last.background { cost += 0.3 }
  if pair.background == last.background { cost += 0.3 }
  cost
}

// Hue counts for more than it does to the eye, so that a fir prefers dark green to dark red.
fn distance(one: Color, other: Color) -> F64 {
  (light, red, yellow) = one.to_oklab()
  (other_light, other_red, other_yellow) = other.to_oklab()
  1.5 * (light - other_light).abs() + 2.5 * (red - other_red).hypot(yellow - other_yellow)
}
