import ./helpers/designs { lowest_bands }

test "a new seed changes the bands that aren't locked" {
  first = Design("Eskdale")
  second = Design("Wasdale")
  expect first.bands[4].look != second.bands[4].look

  var design = copy first
  design.toggle_lock(4)
  design.reseed("Wasdale")
  for at, band in design.bands {
    expect band.look == (if at == 4 { first.bands[at].look } else { second.bands[at].look })
  }

  design.toggle_lock(4)
  design.reseed("Wasdal")
  design.reseed("Wasdale")
  expect design == second
}

test "it makes no difference whether the seed or the basket is chosen first" (colorway: Colorway) {
  var one = Design("Eskdale"), other = Design("Wasdale")
  one.use_basket(colorway.basket())
  one.reseed("Wasdale")
  other.use_basket(colorway.basket())
  expect one == other
}

test "the last band stays, and bands stop being added at the most" {
  var design = Design("Eskdale")
  for id in 0..17 { design.remove_band(id) }

  expect design.bands.map(band => band.id) == [16]
  for luck in 0..70 { design.add_band(luck) }

  expect design.bands.size == 60
}

test "a valley that's built up again from its first border isn't all borders" {
  var design = lowest_bands("Eskdale", 1)
  for luck in 0..3 { design.add_band(luck) }

  expect design.bands.map(band => band.look.motif.zone == :border) == [true, false, false, true]
}

fn turned_ids(design: Design) -> List<Int> {
  design.bands.filter(band => band.is_turned).map(band => band.id)
}

test "a band stays turned until it's regrown or gets another motif" {
  var design = Design("Eskdale")
  for id in [2, 4, 5, 7, 8] { design.toggle_turn(id) }

  design.restyle(2, Look { ..design.bands[2].look, style: 1 })
  design.move_band(2, 9)
  design.remove_yarn(:d)
  design.reseed(" Eskdale ")
  expect turned_ids(design) == [4, 5, 7, 8, 2]

  design.reroll(4, 1)
  design.restyle(5, Look { ..design.bands[4].look, motif: :deer })
  design.remove_band(7)
  design.add_band(1)
  expect turned_ids(design) == [8, 2] and design.bands.last()?.id == 7

  design.toggle_lock(2)
  design.reseed("Wasdale")
  expect turned_ids(design) == [2]
}

test "a new seed clears the switch even where the same motif grows again" {
  var design = Design("Eskdale")
  design.toggle_turn(0)
  design.reseed("Wasdale")
  expect design.bands[0].look.motif == :water and design == Design("Wasdale")
}

test "a locked band can't be turned, or turned back" {
  var design = Design("Eskdale")
  design.toggle_turn(2)
  for id in [2, 5] {
    design.toggle_lock(id)
    design.toggle_turn(id)
  }

  expect turned_ids(design) == [2]
}
