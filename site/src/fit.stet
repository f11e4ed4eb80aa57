// Finds a repeat that goes around the tube a whole number of times.

pub const fewest_stitches = 32
pub const most_stitches = 240

pub type StitchCount = Int
  where fewest_stitches <= it <= most_stitches, "Cast on from 32 to 240 stitches."

// The stitches that a motif takes up, with the space around it. Every motif fits the smallest tube.
pub data Room { least: Int, natural: Int } where 2 <= least <= natural <= fewest_stitches

// A repeat is `width` stitches wide, and holds the motif `copies` times.
pub data Fit { width: Int, copies: Int } where 1 <= copies <= width <= most_stitches

// Chooses the repeat that distorts the motif least, and leans toward one that's short enough to
// learn by heart. The whole round is always a candidate, so even a prime count has an answer.
pub fn best(stitch_count: StitchCount, room: Room) -> Fit {
  claim stitch_count % result.width == 0
  claim result.copies * room.least <= result.width

  var found = fill(stitch_count, room)
  for width in reverse room.least..stitch_count {
    if stitch_count % width != 0 { continue }
    candidate = fill(width, room)
    if candidate.strain(room) <= found.strain(room) { found = candidate }
  }

  found
}

fn fill(width: Int, room: Room) -> Fit {
  require room.least <= width <= most_stitches

  nearest = (width + room.natural / 2) / room.natural
  Fit { width, copies: nearest.clamp(1, width / room.least) }
}

// The percentage by which the motif is stretched or squeezed, plus a charge for each copy.
// Squeezing counts double, since crowded figures run into each other.
fn Fit.strain(self, room: Room) -> Int {
  wanted = @copies * room.natural
  change = if @width < wanted { 2 * (wanted - @width) } else { @width - wanted }
  100 * change / wanted + 20 * @copies
}

// Shares the repeat's stitches among its copies, as evenly as whole stitches allow.
pub fn Fit.shares(self) -> List<Int> { share(@width, @copies) }

pub fn share(total: Size, parts: Size) -> List<Int> {
  require parts >= 1
  claim result.size == parts and result.sum() == total
  claim every part in result { total / parts <= part <= total / parts + 1 }

  var shares = List<Int>(), owed = 0
  for done in 0..parts {
    invariant shares.size == done and 0 <= owed < parts
    invariant shares.sum() * parts + owed == done * total

    owed += total % parts
    if owed >= parts {
      shares.push(total / parts + 1)
      owed -= parts
    } else {
      shares.push(total / parts)
    }
  }

  shares
}

// If this count makes for long repeats, returns the nearest one that doesn't.
pub fn easier_count(stitch_count: StitchCount) -> StitchCount? {
  if is_easy(stitch_count) { return none }
  for distance in 1..most_stitches {
    for nearby in [stitch_count - distance, stitch_count + distance] {
      if StitchCount.of(nearby) is some(count) and is_easy(count) { return count }
    }
  }

  none
}

// A count is easy if it has one divisor that suits a border, and one that suits a figure.
fn is_easy(stitch_count: StitchCount) -> Bool {
  [4, 5, 6].any(width => stitch_count % width == 0)
    and [10, 12, 13, 14, 15, 16, 17, 18].any(width => stitch_count % width == 0)
}
