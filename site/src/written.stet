// A band's rounds in words, for knitters who'd rather read than follow a chart.
import ./scarf { KnitBand }
import ./yarns { Letter }

// Gives one repeat of a round, as in "3 A, 1 B, 4 A".
pub fn describe_round(band: KnitBand, row: Int) -> Text {
  var runs = List<(Int, Letter)>()
  for stitch in band.fabric.rows[row] {
    letter = band.yarn_for(stitch)
    if edit runs.last() is some(run) and run.1 == letter {
      run.0 += 1
    } else {
      runs.push((1, letter))
    }
  }

  if runs.size == 1 { return "all {runs[0].1.capital()}" }
  runs.map(((count, letter)) => "{count} {letter.capital()}").join(", ")
}
