test "a new seed changes the bands that aren't locked" {
  first = Design("Eskdale")
  second = Design("Wasdale")
  expect first.bands[4].look != second.bands[4].look

  var design = copy first
  design.toggle_lock(4)
  design.reseed("Wasdale")
  for at, band in design.bands {
    expect band.look == (if at == 4 { first.bands[at].look } else { second.bands[at].look })
  }

  design.toggle_lock(4)
  design.reseed("Wasdal")
  design.reseed("Wasdale")
  expect design == second
}

test "it makes no difference whether the seed or the basket is chosen first" (colorway: Colorway) {
  var one = Design("Eskdale"), other = Design("Wasdale")
  one.use_basket(colorway.basket())
  one.reseed("Wasdale")
  other.use_basket(colorway.basket())
  expect one == other
}

test "the last band stays, and bands stop being added at the most" {
  var design = Design("Eskdale")
  for id in 0..17 { design.remove_band(id) }

  expect design.bands.map(band => band.id) == [16]
  for luck in 0..70 { design.add_band(luck) }

  expect design.bands.size == 60
}

test "a valley that's built up again from its first border isn't all borders" {
  var design = Design("Eskdale")
  for id in 1..17 { design.remove_band(id) }

  for luck in 0..3 { design.add_band(luck) }

  expect design.bands.map(band => band.look.motif.zone == :border) == [true, false, false, true]
}
