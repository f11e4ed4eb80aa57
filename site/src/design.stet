// All that the knitter has chosen. The stitches aren't kept, since they follow from it.
import json { Json }
import unicode
import ./climb { tallest }
import ./coloring { clear_contrast }
import ./estimate { Usage, meters_needed, shortfall, total_mm, usages_of, with_spare }
import ./fit { StitchCount }
import ./gauge { Gauge, LengthCm, OwnGauge, Target, Weight }
import ./scarf { knit_bands }
import ./snags { FloatLimit }
import ./thinning
import ./valley { Look }
import ./yarns { Basket, Colorway, Letter, Pair, Yarn, amount_of }

part band_edits
part length
part thrift

pub data Band { key id: Int, look: Look, is_locked: Bool = false, is_turned: Bool = false }
pub Band is Json

// The bands run from the bottom up.
pub type Design {
  pub readonly stitch_count: StitchCount = 96,
  pub readonly limit: FloatLimit = 7,
  pub readonly weight: Weight = :dk,
  pub readonly own_gauge: OwnGauge = OwnGauge {},
  pub readonly length_cm: LengthCm? = none,
  pub readonly seed: Text,
  pub readonly basket: Basket,
  pub readonly bands: List<Band>,
}
  claim 1 <= @bands.size <= most_bands
  // allow(slow-guard): the claim above keeps the list short.
  claim every later in 0..@bands.size {
    every earlier in 0..later { @bands[earlier].id != @bands[later].id }
  }
  claim every band in @bands { band.look.yarns.is_in(@basket) }
  // Each of her choices stays until she changes it. These bind an edit that's added later, too.
  claim every method except [set_stitch_count] { @stitch_count == old @stitch_count }
  claim every method except [set_limit] { @limit == old @limit }
  claim every method except [set_weight] { @weight == old @weight }
  claim every method except [set_own_gauge] { @own_gauge == old @own_gauge }
  claim every method except [set_length] { @length_cm == old @length_cm }
  claim every method except [reseed] { @seed == old @seed }
  claim every method except [use_basket, add_yarn, remove_yarn, edit_yarn] {
    identical(@basket, old @basket)
  }
  // Until she unlocks a band, no edit can remove, restyle or turn it.
  claim every method except [toggle_lock] {
    every band in old @bands {
      if band.is_locked { @bands.has(band) }
    }
  }
  // It only shifts when she moves or removes a band or fits the length, and only changes color with
  // a yarn's own edit.
  claim every method except [toggle_lock, move_band, remove_band, fit_to_length, edit_yarn] {
    keeps_locked(self, old self)
  }
  // A band stays turned until it's regrown or gets another motif, and only her switch turns one.
  claim every method except [toggle_turn, reseed] { keeps_facing(@bands, old @bands) }

pub Design is Json

const usual_band_count = 17

pub fn Design.new(seed: Str) -> Design {
  basket = Colorway.dale.basket()
  looks = valley.grow(seed, usual_band_count, basket)
  Design { seed, basket, bands: List.filled_by(looks.size, id => Band { id, look: looks[id] }) }
}

// Reads a design from a link or from storage. A transparent yarn would vanish from its charts.
pub fn Design.from_json(text: Str) -> Design? {
  claim if result is some(design) {
    every _, yarn in design.basket { yarn.color.alpha() == 255 }
  }

  design = try json.try_decode<Design>(text)
  var basket = Basket()
  for letter, yarn in design.basket {
    basket[letter] = Yarn { ..yarn, color: yarn.color.with_alpha(255) }
  }

  Design { ..design, basket }
}

pub fn Design.set_stitch_count(edit self, stitch_count: StitchCount) {
  claim identical(self, Design { ..old self, stitch_count })

  @stitch_count = stitch_count
}

pub fn Design.set_limit(edit self, limit: FloatLimit) {
  claim identical(self, Design { ..old self, limit })

  @limit = limit
}

pub fn Design.set_weight(edit self, weight: Weight) {
  claim identical(self, Design { ..old self, weight })

  @weight = weight
}

pub fn Design.set_own_gauge(edit self, own_gauge: OwnGauge) {
  claim identical(self, Design { ..old self, own_gauge })

  @own_gauge = own_gauge
}

// This only says what she wants. No band changes until she asks for that.
pub fn Design.set_length(edit self, length_cm: LengthCm?) {
  claim identical(self, Design { ..old self, length_cm })

  @length_cm = length_cm
}

pub fn Design.gauge(self) -> Gauge { @own_gauge.or_typical(@weight) }

// Each band that was locked is in the same place, with the same motif, in the same colors.
pub spec fn keeps_locked(after: Design, before: Design) -> Bool {
  every at in 0..before.bands.size {
    band = before.bands[at]
    if band.is_locked {
      after.bands.get(at) == band
        and after.basket.get(band.look.yarns.motif) == before.basket.get(band.look.yarns.motif)
        and after.basket.get(band.look.yarns.background)
          == before.basket.get(band.look.yarns.background)
    }
  }
}

// The bands that are turned are just those that were, and that still have their motifs.
spec fn keeps_facing(after: [Band], before: [Band]) -> Bool {
  every band in after {
    band.is_turned == any was in before {
      was.id == band.id and was.is_turned and was.look.motif == band.look.motif
    }
  }
}

// The bands are as they were, except that each unlocked one has taken the look in its place.
spec fn has_looks(after: [Band], before: [Band], looks: [Look]) -> Bool {
  after.size == before.size == looks.size and every at, band in before {
    after[at].id == band.id
      and after[at].is_locked == band.is_locked
      and after[at].look == (if band.is_locked { band.look } else { looks[at] })
  }
}

// The bands are as they were, in all but their yarns.
spec fn keeps_landscape(after: [Band], before: [Band]) -> Bool {
  after.size == before.size and every at, band in before {
    after[at].id == band.id
      and after[at].is_locked == band.is_locked
      and after[at].look.motif == band.look.motif
      and after[at].look.style == band.look.style
  }
}

pub fn Design.reseed(edit self, seed: Str) {
  claim @seed == seed
  claim if unicode.trim(seed) == unicode.trim(old @seed) {
    @bands == old @bands
  } else {
    has_looks(@bands, old @bands, valley.grow(seed, @bands.size, @basket))
      and every at, band in old @bands {
        @bands[at].is_turned == (band.is_turned and band.is_locked)
      }
  }

  if unicode.trim(seed) != unicode.trim(@seed) {
    looks = valley.grow(seed, @bands.size, @basket)
    @bands = restyled(@bands, looks)
      .map(band => Band { ..band, is_turned: band.is_turned and band.is_locked })
  }

  @seed = seed
}

// Gives each band its new look, unless it's locked.
fn restyled(bands: [Band], looks: [Look]) -> List<Band> {
  require looks.size == bands.size

  List.filled_by(bands.size, at => if bands[at].is_locked {
    bands[at]
  } else {
    Band { ..bands[at], look: looks[at] }
  })
}

// Picks the unlocked bands' yarns afresh.
pub fn Design.recolor(edit self) {
  claim keeps_landscape(@bands, old @bands)
  claim has_looks(
    @bands,
    old @bands,
    valley.recolor(@seed, (old @bands).map(band => band.look), @basket),
  )

  looks = valley.recolor(@seed, @bands.map(band => band.look), @basket)
  @bands = restyled(@bands, looks)
}

// Whether a locked band is knitted with this yarn.
pub fn Design.is_reserved(self, letter: Letter) -> Bool {
  @bands.any(band => band.is_locked and band.look.yarns.has(letter))
}

// Swaps the basket for another, apart from the yarns that are reserved, and colors the unlocked
// bands afresh. Nothing changes if that would leave fewer than two yarns.
pub fn Design.use_basket(edit self, offered: Basket) {
  claim keeps_landscape(@bands, old @bands)
  claim if offered.size >= 2 {
    every letter: Letter {
      @basket.get(letter)
        == if (old self).is_reserved(letter) {
          (old @basket).get(letter)
        } else {
          offered.get(letter)
        }
    }
  }

  basket = @with_reserved(offered)
  if basket.size < 2 { return }
  looks = valley.recolor(@seed, @bands.map(band => band.look), basket)
  @bands = restyled(@bands, looks)
  @basket = basket
}

fn Design.with_reserved(self, offered: Basket) -> Basket {
  claim every letter: Letter {
    result.get(letter)
      == if @is_reserved(letter) { @basket.get(letter) } else { offered.get(letter) }
  }

  claim result.size >= offered.size

  var basket = offered
  for letter, yarn in @basket {
    if @is_reserved(letter) { basket[letter] = yarn }
  }

  basket
}

pub fn Design.add_yarn(edit self) {
  claim @bands == old @bands
  claim every letter, yarn in old @basket { @basket.get(letter) == yarn }
  claim if any letter: Letter { not (old @basket).has(letter) } {
    any letter: Letter { @basket.has(letter) and not (old @basket).has(letter) }
  }

  letter = Letter.all.first_where(free => not @basket.has(free)) else return
  @basket[letter] = yarns.spare(@basket)
}

pub fn Design.remove_yarn(edit self, letter: Letter) {
  claim keeps_landscape(@bands, old @bands)
  claim every at, band in old @bands { band.look.yarns.has(letter) or @bands[at] == band }
  claim if old @basket.size > 2 and not old @is_reserved(letter) {
    not @basket.has(letter)
  } else {
    identical(self, old self)
  }

  claim every other: Letter {
    other == letter or @basket.get(other) == (old @basket).get(other)
  }

  if @basket.size <= 2 or @is_reserved(letter) { return }
  @basket.retain((other, _) => other != letter)
  looks = valley.replace_missing_yarns(@seed, @bands.map(band => band.look), @basket)
  @bands = restyled(@bands, looks)
}

// It's still the same yarn, so this shows in locked bands too.
pub fn Design.edit_yarn(edit self, letter: Letter, yarn: Yarn) {
  claim @bands == old @bands
  claim if old @basket.has(letter) { @basket.get(letter) == yarn } else { not @basket.has(letter) }
  claim every other: Letter {
    other == letter or @basket.get(other) == (old @basket).get(other)
  }

  if @basket.has(letter) { @basket[letter] = yarn }
}
