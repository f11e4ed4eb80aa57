import ./design { Band, Design }
import ./gauge { Density, LengthCm, OwnGauge }
import ./motifs { Motif }
import ./scarf { count_rounds, knit_bands }
import ./valley { Look }

fn fitted(first: Design, length_cm: LengthCm, rounds: Density? = none) -> Design {
  var design = copy first
  design.set_own_gauge(OwnGauge { rounds })
  design.set_length(length_cm)
  design.fit_to_length()
  design
}

fn rounds_of(design: Design) -> Int { count_rounds(knit_bands(design)) }

fn motifs_of(bands: [Band]) -> List<Motif> { bands.map(band => band.look.motif) }

fn is_border(motif: Motif) -> Bool { motif.zone == :border }

fn is_land(motif: Motif) -> Bool { motif.zone is not :sky | :night | :border }

// The staples wander downhill in any valley, so they don't show how high a place is.
fn climbs(motifs: [Motif]) -> Bool {
  zones = motifs
    .filter(motif => not is_border(motif) and motif is not :sheep | :firs | :hills)
    .map(motif => Int(motif.zone))
  sky = motifs.find_where(motif => motif.zone is :sky | :night) else motifs.size
  zones == zones.sorted() and not motifs[sky..].any(is_land)
}

fn longest_run(motifs: [Motif], of_borders: Bool) -> Int {
  var longest = 0, run = 0
  for motif in motifs {
    run = if is_border(motif) == of_borders { run + 1 } else { 0 }
    longest = max(longest, run)
  }

  longest
}

test "a longer valley keeps every band, and still climbs from the water with borders on the way" (
  seed: u16,
  length_cm: LengthCm,
  rounds: Density,
) {
  first = Design("{seed}")
  if length_cm * rounds.in_20_cm < 40 * rounds_of(first) { return }
  design = fitted(first, length_cm, rounds)
  motifs = motifs_of(design.bands)
  expect design.bands.filter(band => first.bands.has(band)) == first.bands
  expect design.bands[0] == first.bands[0] and motifs.count(motif => motif == :water) == 1
  expect climbs(motifs)
  expect longest_run(motifs, of_borders: true) == 1 and longest_run(motifs, of_borders: false) <= 4
}

test "new land goes under the stars, even if she has added some above them" (luck: u16) {
  var first = Design("Eskdale")
  for more in 0..=luck % 5 { first.add_band(luck + 70_000 * more) }

  design = fitted(first, 250)
  stars = design.bands.find(first.bands[16]) else panic("the stars have gone")
  expect not design.bands[stars..].any(
    band => is_land(band.look.motif) and not first.bands.has(band)
  )
}

// Sixty bands of five rounds each, of which the first `locked` are locked.
fn paths(locked: Int) -> Design {
  var design = Design("Eskdale")
  for luck in 17..60 { design.add_band(luck) }

  for id in 0..60 {
    design.restyle(id, Look { ..design.bands[id].look, motif: :path })
    if id < locked { design.toggle_lock(id) }
  }

  design
}

// 250 cm needs 322 rounds. A band of 19 in place of a path adds 14 to the 300.
test "at the limit of 60, as few bands as possible give way to taller ones" {
  first = paths(each(0, 58))
  design = fitted(first, 250)
  expect 322 <= rounds_of(design) <= 328 and design.bands.count(band => first.bands.has(band)) == 58
}

test "locked bands that leave too few places make a length impossible" {
  first = paths(59)
  refused = fitted(first, 244)
  expect refused.obstacle() == :too_many_locked and refused.bands == first.bands
  expect rounds_of(fitted(first, 243)) >= 313
}
