import ./pictures { band_of }
import ./yarns { Pair }

test "a round is written in knitting order, with its accents" {
  band = band_of(["........", "##......"], 32, Pair { motif: :c, background: :a })
  expect describe_round(band, 0) == "all A"
  expect describe_round(band, 1) == "2 C, 2 A, 1 C, 3 A"
}
