test "the width is half the tube, and the length is both halves" {
  expect show_size(Weight.dk.typical().flat_width_mm(96)) == "20 cm (8 in)"
  expect show_size(Weight.dk.typical().length_mm(208)) == "160 cm (63 in)"
  expect show_size(Weight.fingering.typical().flat_width_mm(100)) == "17 cm (7 in)"
}

test "a density is read in halves from 10 to 50, and prints as it's written" {
  for whole in 10..=50 {
    expect Density.read("{whole}") == Density { in_20_cm: 2 * whole } == Density.read("{whole}.0")
    expect "{Density { in_20_cm: 2 * whole }}" == "{whole}"
  }

  for whole in 10..50 {
    expect Density.read("{whole}.5") == Density { in_20_cm: 2 * whole + 1 }
    expect "{Density { in_20_cm: 2 * whole + 1 }}" == "{whole}.5"
  }

  for text in ["9.5", "50.5", "22.3", "22.25", "-22", "", "NaN", "inf", "1e300"] {
    expect Density.read(text) is none
  }
}

test "a half may be three rounds from its length, and no fraction more" {
  dk = Weight.dk.typical()
  expect dk.target_for(180) == Target { least: 231, most: 237 }
  expect dk.target_for(61) == Target { least: 77, most: 82 }
}
