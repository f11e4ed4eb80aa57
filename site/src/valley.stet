// Grows a valley from a seed: which motifs it has, in what order, and in which yarns.
import fnv
import json { Json }
import random { Rng }
import unicode
import ./coloring
import ./motifs { Motif, Shape }
import ./yarns { Basket, Pair }

// What a band looks like. `style` is a place in the motif's list of styles.
pub data Look { motif: Motif, style: u8, yarns: Pair }

// Saves and links have always called the style "way".
pub Look is Json { style as "way" }

pub fn Look.shape(self) -> Shape {
  claim if @motif.shapes().get(@style) is some(chosen) { result == chosen }

  shapes = @motif.shapes()
  shapes[@style % shapes.size]
}

pub fn Look.rounds(self) -> Int { @motif.rounds(@shape()) }

pub const staples: List<Motif> = [:sheep, :firs, :hills]
const borders = Motif.all.filter(motif => motif.is_border())
const scenes = Motif.all.filter(motif => not motif.is_border())

pub fn is_border_at(position: Int) -> Bool { position % 3 == 0 }

// Returns `count` looks from the bottom up, of which every third is a border.
pub fn grow(seed: Str, count: Size, basket: Basket) -> List<Look> {
  claim result.size == count and every look in result { look.yarns.is_in(basket) }

  var rng = dice(seed, :motifs), paint = dice(seed, :yarns), looks = List<Look>()
  climb = choose_scenes(count - count.ceil_div(3), edit rng)
  first_styles = Motif.all.map(_ => rng.below(12))
  for at in 0..count {
    motif = if is_border_at(at) {
      choose_border(at, count, edit rng)
    } else {
      climb[at - at.ceil_div(3)]
    }

    // A motif that comes again is drawn in its next style.
    style =
      (first_styles[Int(motif)] + looks.count(look => look.motif == motif)) % motif.shapes().size
    yarns = coloring.pick(motif, basket, looks.map(look => look.yarns), edit paint)
    looks.push(Look { motif, style: u8(style), yarns })
  }

  looks
}

// Gives the same motifs the yarns that `grow` would have picked from this basket.
pub fn recolor(seed: Str, looks: [Look], basket: Basket) -> List<Look> {
  claim result.size == looks.size and every look in result { look.yarns.is_in(basket) }
  claim every at, look in looks {
    result[at].motif == look.motif and result[at].style == look.style
  }

  repaint(seed, looks, basket, keeps_yarns: false)
}

// Recolors just the looks that have a yarn that isn't in this basket.
pub fn replace_missing_yarns(seed: Str, looks: [Look], basket: Basket) -> List<Look> {
  claim result.size == looks.size and every look in result { look.yarns.is_in(basket) }
  claim every at, look in looks {
    result[at].motif == look.motif and result[at].style == look.style
  }

  claim every at, look in looks {
    if look.yarns.is_in(basket) { result[at] == look }
  }

  repaint(seed, looks, basket, keeps_yarns: true)
}

// Picks yarns from the bottom up. With `keeps_yarns`, a look keeps its own if the basket has both.
fn repaint(seed: Str, looks: [Look], basket: Basket, keeps_yarns: Bool) -> List<Look> {
  var paint = dice(seed, :yarns), painted = List<Look>()
  for look in looks {
    yarns = if keeps_yarns and look.yarns.is_in(basket) {
      look.yarns
    } else {
      coloring.pick(look.motif, basket, painted.map(below => below.yarns), edit paint)
    }

    painted.push(Look { ..look, yarns })
  }

  painted
}

// Each kind of choice has its own stream, so that a new basket doesn't change the landscape.
// Another number here would change what every seed gives.
pub table Stream | number: Int {
  motifs         | 0
  yarns          | 1
  lengthening    | 2
}

pub fn dice(seed: Str, stream: Stream) -> Rng {
  random.stream(fnv.hash_32(unicode.trim(seed)), stream.number)
}

// Every valley has its sheep, firs and hills, and climbs roughly from the river to the stars.
fn choose_scenes(count: Int, edit rng: Rng) -> List<Motif> {
  var chosen = staples
  while chosen.size < count {
    var more = scenes
    rng.shuffle(edit more)
    chosen.append(more)
  }

  heights = chosen[..count].map(motif => (choose_height(motif, edit rng), motif))
  heights.sorted_by(((height, _)) => height).map(((_, motif)) => motif)
}

// Heights are in tenths of a zone. The staples may wander downhill, but never into the sky.
fn choose_height(motif: Motif, edit rng: Rng) -> Int {
  leeway = if staples.has(motif) { 8 * Int(motif.zone) } else { 10 }
  10 * Int(motif.zone) - rng.below(leeway)
}

pub fn choose_border(at: Int, count: Int, edit rng: Rng) -> Motif {
  is_path = rng.chance(0.5)
  if at == 0 { :water } else if is_path or 3 * at > 2 * count { :path } else { :fence }
}

// A border or a scene that's picked at random, but isn't `unwanted`.
pub fn another(unwanted: Motif, is_border: Bool, basket: Basket, below: [Pair], luck: Int) -> Look {
  claim result.motif != unwanted and result.yarns.is_in(basket)

  var rng = random.new(luck)
  others = (if is_border { borders } else { scenes }).filter(motif => motif != unwanted)
  motif = others[rng.below(others.size)]
  style = u8(rng.below(motif.shapes().size))
  Look { motif, style, yarns: coloring.pick(motif, basket, below, edit rng) }
}
