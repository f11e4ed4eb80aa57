// A target is at least six rounds wide, and `sprout` is never asked for more than the tallest.
test "some band fits whatever is missing" {
  expect tallest == 19
  for least in 1..=tallest {
    expect all_looks.any(look => least <= look.rounds() <= least + 5)
  }
}
