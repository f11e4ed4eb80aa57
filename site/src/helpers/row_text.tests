// Helpers that let tests write rows as text, and measure floats the slow and obvious way.
import ../fabric { Fabric }
import ../fit { StitchCount }
import ../scarf { KnitBand }
import ../stitches { Row, Stitch }
import ../valley { Look }
import ../yarns { Pair, hex }

// "." is background and "#" is motif. An accent is "*" in the background, and "o" in the motif.
pub fn rows_of(lines: [Str]) -> List<Row> {
  lines.map(line => line.bytes.map(c => Stitch {
    is_motif: c is '#' | 'o',
    is_accent: c is '*' | 'o',
  }))
}

// A band with this drawing, mended so that no float is longer than five stitches.
pub fn band_of(lines: [Str], stitch_count: StitchCount, pair: Pair) -> KnitBand {
  KnitBand {
    id: 0,
    number: 1,
    first_round: 1,
    look: Look { motif: :path, style: 0, yarns: pair },
    is_locked: false,
    is_turned: false,
    motif_color: hex("#000000"),
    background_color: hex("#ffffff"),
    fabric: Fabric(rows_of(lines), lines[0].size, stitch_count, 5),
  }
}

pub fn lines_of(rows: [Row]) -> List<Text> {
  rows.map(row => row.map(stitch => symbol(stitch.is_motif, stitch.is_accent)).join(""))
}

table symbol(is_motif: Bool, is_accent: Bool) -> Str {
  false | false => "."
  false | true  => "*"
  true  | false => "#"
  true  | true  => "o"
}

// Knits each row `repeats` times, one round after another, and returns the longest float.
pub fn longest_float(rows: [Row], repeats: Int) -> Int {
  var longest = 0, run = 0, yarn = false
  for line in lines_of(rows) {
    round = line.repeat(repeats).bytes.map(c => c is '#' | '*')
    if not (round.has(true) and round.has(false)) {
      run = 0
      continue
    }

    for next in round {
      run = if next == yarn { run + 1 } else { 1 }
      yarn = next
      longest = max(longest, run)
    }
  }

  longest
}

expect longest_float(rows_of(["..#..."]), 2) == 5
expect longest_float(rows_of(["#...", "...#"]), 1) == 6
expect longest_float(rows_of(["#...", "....", "...#"]), 1) == 3
