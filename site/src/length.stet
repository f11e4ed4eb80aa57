// Fits the scarf to her length. climb.stet and thinning.stet only propose which bands come and go.
part of design

pub type Obstacle = no_length | locked_too_long | too_many_locked

// Why the scarf can't be fitted, if it can't.
pub fn Design.obstacle(self) -> Obstacle? {
  target = @gauge().target_for(@length_cm else return :no_length)
  locked = @bands.filter(band => band.is_locked)
  if rounds_in(locked) > target.most { return :locked_too_long }
  if reach(locked) < target.least { return :too_many_locked }
  none
}

pub fn Design.fit_to_length(edit self) {
  target = @gauge().target_for(@length_cm else return)
  if @obstacle() is not none { return }
  @bands = @lengthened(with_room(thinned(@bands, target), target), target)
}

fn rounds_in(bands: [Band]) -> Int { bands.sum(band => band.look.rounds()) }

// The most rounds that adding to these bands could give.
fn reach(bands: [Band]) -> Int { rounds_in(bands) + (most_bands - bands.size) * tallest }

// This may take off too much, where the bands that can go don't add up to what's wanted.
fn thinned(bands: [Band], target: Target) -> List<Band> {
  dropped = if rounds_in(bands) > target.most { thinning.choose(bands, target) } else { [] }
  kept = bands.filter(band => band.is_locked or not dropped.has(band.id))
  if kept.is_empty() or rounds_in(kept) > target.most { panic("the thinning missed its target") }
  kept
}

// Where the limit is in the way, as few bands as possible give their places to taller ones.
fn with_room(bands: [Band], target: Target) -> List<Band> {
  var kept = bands.list()
  while reach(kept) < target.least {
    shortest = kept.filter(band => not band.is_locked).min_by(band => band.look.rounds())
      else panic("the locked bands leave room")
    kept.retain(band => band.id != shortest.id)
  }

  kept
}

fn Design.lengthened(self, kept: [Band], target: Target) -> List<Band> {
  var bands = kept.list(), rng = valley.dice(@seed, 2), id = 0
  while rounds_in(bands) < target.least {
    (rounds, free) = (rounds_in(bands), most_bands - bands.size)
    missing = target.least - rounds

    // The new band mustn't overshoot, or leave more than the other places could make up.
    (at, look) = climb.sprout(
      bands.map(band => band.look),
      missing - (free - 1) * tallest,
      target.most - rounds,
      missing.ceil_div(free),
      @basket,
      edit rng,
    )
    while @bands.any(band => band.id == id) { id += 1 }

    bands.insert(at, Band { id, look })
    id += 1
  }

  bands
}
