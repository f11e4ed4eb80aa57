const fir = Room { least: 10, natural: 12 }

test "a motif that divides the count is left as it is" {
  expect best(96, fir) == Fit { width: 12, copies: 1 }
}

test "a motif is widened or narrowed to a nearby divisor" {
  expect best(98, fir) == Fit { width: 14, copies: 1 }
  expect best(121, fir) == Fit { width: 11, copies: 1 }
}

test "where no divisor is near, a repeat holds several copies" {
  expect best(92, fir).shares() == [11, 12]
}

test "a prime count has one repeat, which goes all the way round" {
  expect best(97, fir).shares() == [12, 12, 12, 12, 12, 12, 12, 13]
}

test "no copy gets less room than it needs" (stitch_count: StitchCount, room: Room) {
  expect best(stitch_count, room).shares().all(width => width >= room.least)
}

expect share(10, 4) == [2, 3, 2, 3]
expect easier_count(96) is none and easier_count(97) == 96 and easier_count(239) == 240
