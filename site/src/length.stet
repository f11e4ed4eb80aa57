// Fits the scarf to her length. climb.stet and thinning.stet only propose which bands come and go.
part of design

pub type Obstacle = no_length | locked_too_long | too_many_locked

// Why the scarf can't be fitted, if it can't.
pub fn Design.obstacle(self) -> Obstacle? {
  target = @gauge().target_for(@length_cm else return :no_length)
  locked = @bands.filter(band => band.is_locked)
  if rounds_in(locked) > target.most { return :locked_too_long }
  if reach(locked) < target.least { return :too_many_locked }
  none
}

// When a length is refused, no scarf with those locked bands could have it.
pub proof fn refuses_only_the_impossible(design: Design, length_cm: LengthCm, other: [Band]) {
  require design.length_cm == length_cm and other.size <= 60
  require other.filter(band => band.is_locked) == design.bands.filter(band => band.is_locked)
  require every band in other {
    band.look.rounds() returns _ and 0 <= band.look.rounds() <= tallest
  }

  spec target = design.gauge().target_for(length_cm)
  claim if design.obstacle() is not none { not target.least <= rounds_of(other) <= target.most }

  locked_bound_the_rest(other)
}

proof fn locked_bound_the_rest(bands: [Band]) {
  require every band in bands {
    band.look.rounds() returns _ and 0 <= band.look.rounds() <= tallest
  }

  spec locked = bands.filter(band => band.is_locked)
  claim rounds_of(locked)
    <= rounds_of(bands)
    <= rounds_of(locked) + (bands.size - locked.size) * tallest

  if bands.size > 0 { locked_bound_the_rest(bands[..bands.size - 1]) }
}

pub fn Design.fit_to_length(edit self) {
  claim if old @obstacle() is not none { identical(self, old self) }
  claim if @length_cm is some(length_cm) and old @obstacle() is none {
    is_fitted(@bands, old @bands, @gauge().target_for(length_cm))
  }

  claim is_grown_from(@bands, old @bands)

  target = @gauge().target_for(@length_cm else return)
  if @obstacle() is not none { return }
  @bands = @lengthened(@with_room(@thinned(target), target), target)
}

// It's on target. If it was already, nothing has changed, and if it was too short, no band has gone
// unless the limit was in the way.
spec fn is_fitted(after: [Band], before: [Band], target: Target) -> Bool {
  target.least <= rounds_of(after) <= target.most
    and (if target.least <= rounds_of(before) <= target.most { after == before })
    and if rounds_of(before) <= target.most
        and rounds_of(before) + (60 - before.size) * tallest >= target.least {
          every band in before { after.has(band) }
        }
}

spec fn rounds_of(bands: [Band]) -> Int { bands.sum(band => band.look.rounds()) }

// The bands that stay are untouched and in their order, and the locked ones all stay.
spec fn is_grown_from(after: [Band], before: [Band]) -> Bool {
  (every band in before {
    if band.is_locked { after.has(band) }
  })
    and (every band in after {
      every was in before {
        if band.id == was.id { band == was }
      }
    })
    and every high in 0..after.size {
      every low in 0..high {
        every was_low in 0..before.size {
          every was_high in 0..=was_low {
            not (after[low].id == before[was_low].id and after[high].id == before[was_high].id)
          }
        }
      }
    }
}

spec fn is_part_of(kept: [Band], bands: [Band]) -> Bool {
  is_grown_from(kept, bands) and kept.size <= bands.size and every band in kept { bands.has(band) }
}

fn rounds_in(bands: [Band]) -> Int {
  claim result == rounds_of(bands)

  bands.sum(band => band.look.rounds())
}

// The most rounds that adding to these bands could give.
fn reach(bands: [Band]) -> Int { rounds_in(bands) + (most_bands - bands.size) * tallest }

// This may take off too much, where the bands that can go don't add up to what's wanted.
fn Design.thinned(self, target: Target) -> List<Band> {
  claim is_part_of(result, @bands) and rounds_of(result) <= target.most
  claim if rounds_of(@bands) <= target.most { result == @bands }

  if rounds_in(@bands) <= target.most { return @bands }
  dropped = thinning.choose(@bands, target)
  kept = @bands.filter(band => band.is_locked or not dropped.has(band.id))
  if rounds_in(kept) > target.most { panic("the thinning missed its target") }
  kept
}

// Where the limit is in the way, as few bands as possible give their places to taller ones.
fn Design.with_room(self, take bands: List<Band>, target: Target) -> List<Band> {
  proved require is_part_of(bands, @bands)
  claim is_part_of(result, @bands) and rounds_of(result) <= rounds_of(bands)
  claim if rounds_of(bands) + (60 - bands.size) * tallest >= target.least { result == bands }

  var kept = copy bands
  while reach(kept) < target.least {
    least = kept.filter(band => not band.is_locked).map(band => band.look.rounds()).min()
    at = kept.find_where(band => not band.is_locked and band.look.rounds() == least)
      else panic("the locked bands leave room")
    _ = kept.remove(at)
  }

  kept
}

fn Design.lengthened(self, kept: [Band], target: Target) -> List<Band> {
  proved require is_part_of(kept, @bands) and rounds_of(kept) <= target.most
  claim is_grown_from(result, @bands) and target.least <= rounds_of(result) <= target.most
  claim every band in kept { result.has(band) }
  claim if rounds_of(kept) >= target.least { result == kept }
  claim result.size <= most_bands and every band in result { band.look.yarns.is_in(@basket) }
  claim every later in 0..result.size {
    every earlier in 0..later { result[earlier].id != result[later].id }
  }

  var bands = kept.list(), rng = valley.dice(@seed, :lengthening), id = 0
  while rounds_in(bands) < target.least {
    (rounds, free) = (rounds_in(bands), most_bands - bands.size)
    missing = target.least - rounds

    // The new band mustn't overshoot, or leave more than the other places could make up.
    (at, look) = climb.sprout(
      bands.map(band => band.look),
      missing - (free - 1) * tallest,
      target.most - rounds,
      missing.ceil_div(free),
      @basket,
      edit rng,
    )
    while @bands.any(band => band.id == id) or bands.any(band => band.id == id) { id += 1 }

    bands.insert(at, Band { id, look })
  }

  bands
}
