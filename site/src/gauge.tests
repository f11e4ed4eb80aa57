test "the width is half the tube, and the length is both halves" {
  expect show_size(Weight.dk.flat_width_mm(96)) == "20 cm (8 in)"
  expect show_size(Weight.dk.length_mm(208)) == "160 cm (63 in)"
  expect show_size(Weight.fingering.flat_width_mm(100)) == "17 cm (7 in)"
}
