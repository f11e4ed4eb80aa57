import ./helpers/row_text { band_of }
import ./yarns { Pair }

test "a round is written in knitting order, with its accents" {
  band = band_of(["........", "##......"], 32, Pair { motif: :c, background: :a })
  expect describe_round(band, 0) == "all A"
  expect describe_round(band, 1) == "2 C, 2 A, 1 C, 3 A"
}

test "every round of eight stitches reads back from its words" {
  for bits in 0..256 {
    drawn = List.filled_by(8, at => if ((bits >> at) & 1) == 1 { "#" } else { "." }).join("")
    band = band_of([drawn], 32, Pair { motif: :c, background: :a })
    runs = describe_round(band, 0).replace("all", "8")
    spelled = runs.split_text(", ").list().map(run => run[2..].repeat(run[..1].to_int() else 0))
    expect spelled.join("")
      == band.fabric.rows[0].map(it => if it.is_motif != it.is_accent { "C" } else { "A" }).join("")
  }
}
