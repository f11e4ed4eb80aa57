import random
import ./design { Band, Design }
import ./gauge { Density, LengthCm, OwnGauge }
import ./helpers/designs { lowest_bands, only_bands, sixty_paths }
import ./knitting
import ./motifs { Motif }
import ./scarf { count_rounds, knit_bands }
import ./valley { Look }

fn fitted(first: Design, length_cm: LengthCm, rounds: Density? = none) -> Design {
  var design = copy first
  design.set_own_gauge(OwnGauge { rounds })
  design.set_length(length_cm)
  design.fit_to_length()
  design
}

fn knitted_rounds(design: Design) -> Int { count_rounds(knit_bands(design)) }

fn motifs_of(bands: [Band]) -> List<Motif> { bands.map(band => band.look.motif) }

// These judge the valleys that climb.stet and thinning.stet make, so they share no code with them.
fn is_border(motif: Motif) -> Bool { motif.zone == :border }

fn is_land(motif: Motif) -> Bool { motif.zone is not :sky | :night | :border }

// The staples wander downhill in any valley, so they don't show how high a place is.
fn climbs(motifs: [Motif]) -> Bool {
  zones = motifs
    .filter(motif => not is_border(motif) and motif is not :sheep | :firs | :hills)
    .map(motif => Int(motif.zone))
  sky = motifs.find_where(motif => motif.zone is :sky | :night) else motifs.size
  zones == zones.sorted() and not motifs[sky..].any(is_land)
}

fn longest_run(motifs: [Motif], of_borders: Bool) -> Int {
  var longest = 0, run = 0
  for motif in motifs {
    run = if is_border(motif) == of_borders { run + 1 } else { 0 }
    longest = max(longest, run)
  }

  longest
}

test "a longer valley keeps every band, and still climbs from the water with borders on the way" (
  seed: u16,
  length_cm: LengthCm,
  rounds: Density,
) {
  first = Design("{seed}")
  if length_cm * rounds.in_20_cm < 40 * knitted_rounds(first) { return }
  design = fitted(first, length_cm, rounds)
  motifs = motifs_of(design.bands)
  expect design.bands.filter(band => first.bands.has(band)) == first.bands
  expect design.bands[0] == first.bands[0] and motifs.count(motif => motif == :water) == 1
  expect climbs(motifs)
  expect longest_run(motifs, of_borders: true) == 1 and longest_run(motifs, of_borders: false) <= 4
}

test "new land goes under the stars, even if she has added some above them" (luck: u16) {
  var first = Design("Eskdale")
  for more in 0..=luck % 5 { first.add_band(luck + 70_000 * more) }

  design = fitted(first, 250)
  stars = design.bands.find(first.bands[16]) else panic("the stars have gone")
  expect not design.bands[stars..].any(
    band => is_land(band.look.motif) and not first.bands.has(band)
  )
}

// 250 cm needs 322 rounds. A band of 19 in place of a path adds 14 to the 300.
test "at the limit of 60, as few bands as possible give way to taller ones" {
  first = sixty_paths(each(0, 58))
  design = fitted(first, 250)
  expect 322 <= knitted_rounds(design) <= 328
    and design.bands.count(band => first.bands.has(band)) == 58
}

test "locked bands that leave too few places make a length impossible" {
  first = sixty_paths(59)
  refused = fitted(first, 244)
  expect refused.obstacle() == :too_many_locked and refused.bands == first.bands
  expect knitted_rounds(fitted(first, 243)) >= 313
}

test "a shorter valley is thinned all the way up, and keeps its foot, its top and some borders" (
  seed: u16,
  length_cm: LengthCm,
) {
  first = Design("{seed}")
  design = fitted(first, length_cm)
  if knitted_rounds(design) >= knitted_rounds(first) { return }
  expect first.bands.filter(band => design.bands.has(band)) == design.bands
  expect design.bands[0] == first.bands[0] and design.bands.last() == first.bands[16]

  kept_low = design.bands.count(band => 1 <= band.id <= 7)
  kept_high = design.bands.count(band => 9 <= band.id <= 15)
  expect kept_low >= 1 and kept_high >= 1 and (kept_low - kept_high).abs() <= 3
  motifs = motifs_of(design.bands)
  expect motifs.count(is_border) >= 2 and longest_run(motifs, of_borders: true) == 1
}

// The locked bands have 65 rounds, and 60 cm needs 75 to 81. The deer's 18 are too many to keep.
test "a band is swapped for a smaller one when no removal alone would do" {
  var first = only_bands("Eskdale", [7, 8, 10, 11, 16])
  first.restyle(7, Look { ..first.bands[0].look, motif: :deer })
  for id in [8, 10, 11, 16] { first.toggle_lock(id) }

  design = fitted(first, 60)
  expect 75 <= knitted_rounds(design) <= 81 and not motifs_of(design.bands).has(:deer)
}

// Tries every way to fill the free places with bands as they're really knitted.
fn is_possible(locked: Int, free: Int, length_cm: Int, rounds: Density) -> Bool {
  var totals = Set.of([locked])
  for _ in 0..free {
    for total in totals.map(it => it) {
      for height in knitted_heights {
        if total + height <= 700 { totals.add(total + height) }
      }
    }
  }

  totals.any(total => is_near(total, length_cm, rounds))
}

const knitted_heights = [5, 7, 8, 9, 10, 11, 12, 13, 14, 15, 16, 17, 18, 19]

test "the model knows every height that a band can have" {
  heights = Motif.all.flat_map(
    motif => motif.shapes().map(shape => knitting.knit(motif, shape, 96, 7).rows.size)
  )
  expect Set.of(heights) == Set.of(knitted_heights)
}

fn is_near(total: Int, length_cm: Int, rounds: Density) -> Bool {
  wanted = F64(length_cm) / 2.0 * F64(rounds.in_20_cm) / 20.0
  (F64(total) - wanted).abs() <= 3.000001
}

type BandCount = Int where 1 <= it <= 60

test "any scarf is fitted to any length, unless its locked bands make that impossible" (
  band_count: BandCount,
  length_cm: LengthCm,
  rounds: Density,
  luck: u16,
) {
  set_time_limit(120s)
  var first = lowest_bands("Eskdale", band_count), rng = random.new(luck)
  for _ in 17..band_count { first.add_band(rng.below(1 << 30)) }

  (locking, shrinking) = (rng.float() * rng.float(), rng.float())
  for id in 0..band_count {
    if rng.chance(shrinking) {
      first.restyle(id, Look { ..first.bands[id].look, motif: :path })
    }

    if rng.chance(if luck % 4 == 0 { 1.0 - locking } else { locking }) { first.toggle_lock(id) }
  }

  design = fitted(first, length_cm, rounds)
  (before, after) = (knit_bands(first), knitted_rounds(design))
  locked = before.filter(band => band.is_locked)
  if not is_possible(count_rounds(locked), 60 - locked.size, length_cm, rounds) {
    expect design.bands == first.bands and design.obstacle() is not none
    return
  }

  expect is_near(after, length_cm, rounds) and design.obstacle() is none
  stayed = first.bands.filter(band => design.bands.has(band))
  expect stayed == design.bands.filter(band => band.id < band_count)
  expect stayed.count(band => band.is_locked) == locked.size
  if after > count_rounds(before) and design.bands.size < 60 { expect stayed == first.bands }
  if is_near(count_rounds(before), length_cm, rounds) { expect design.bands == first.bands }
  expect fitted(design, length_cm, rounds) == design
}

test "a little shortening doesn't just take it off the top" {
  first = Design("Eskdale")
  design = fitted(first, each(120..=138))
  expect first.bands[..12].any(band => not design.bands.has(band))
}
