import ./yarns { Colorway }

test "a motif can be made out in every colorway" (
  colorway: Colorway,
  motif: Motif,
  seed: u8,
  below: List<Pair>,
) {
  basket = colorway.basket()
  var rng = random.new(seed)
  expect pick(motif, basket, below, edit rng).contrast(basket) >= 2.5
}

test "with two yarns, sheep are the pale one and firs the dark one" (seed: u8) {
  basket = Colorway.folk.basket()
  var rng = random.new(seed)
  expect pick(:sheep, basket, [], edit rng) == Pair { motif: :a, background: :b }
  expect pick(:firs, basket, [], edit rng) == Pair { motif: :b, background: :a }
}
