// The proofs only cover calls that return. This sees that they do, for any run of edits, and
// measures the rules again without the functions that the claims are written in.
import json
import ./fit { StitchCount }
import ./gauge { LengthCm, OwnGauge }
import ./helpers/designs { unusual_design }
import ./helpers/row_text { lines_of, longest_float }
import ./snags { FloatLimit }
import ./yarns { Amount, Colorway, Yarn, hex }

// The ids of the first bands, one that's missing, and those that added bands get.
const ids = [12, 13, 14, 15, 16, 17, 0, 1]

type Which = Int where 0 <= it < 8

type Edit =
  | stitch_count(StitchCount)
  | limit(FloatLimit)
  | reseed(Text)
  | colorway(Colorway)
  | add_yarn
  | remove_yarn(Letter)
  | recolor
  | make_yarn_last
  | fit(LengthCm, OwnGauge)
  | edit_yarn(Letter, Text, u16, Amount?)
  | toggle_lock(Which)
  | toggle_turn(Which)
  | restyle(Which, Look)
  | reroll(Which, u16)
  | add_band(u16)
  | remove_band(Which)
  | move_band(Which, Int)

fn apply(edit design: Design, step: Edit) {
  match step {
    :stitch_count(count) => design.set_stitch_count(count)
    :limit(limit) => design.set_limit(limit)
    :reseed(seed) => design.reseed(seed)
    :colorway(colorway) => design.use_basket(colorway.basket())
    :add_yarn => design.add_yarn()
    :remove_yarn(letter) => design.remove_yarn(letter)
    :recolor => design.recolor()
    :fit(length_cm, own_gauge) => {
      design.set_length(length_cm)
      design.set_own_gauge(own_gauge)
      design.fit_to_length()
    }
    :make_yarn_last => design.make_yarn_last()
    :edit_yarn(letter, name, shade, amount) =>
      design.edit_yarn(letter, Yarn { name, color: hex("#{shade.hex(6)}"), amount })
    :toggle_lock(which) => design.toggle_lock(ids[which])
    :toggle_turn(which) => design.toggle_turn(ids[which])
    :restyle(which, look) => design.restyle(ids[which], look)
    :reroll(which, luck) => design.reroll(ids[which], luck)
    :add_band(luck) => design.add_band(luck)
    :remove_band(which) => design.remove_band(ids[which])
    :move_band(which, to) => design.move_band(ids[which], to)
  }
}

test "any edits leave a scarf that can be knitted, and a design that can be read back" (
  steps: List<Edit>,
) {
  var design = unusual_design()
  for step in steps { apply(edit design, step) }

  expect json.try_decode<Design>(json.encode(design)) == design
  for band in knit_bands(design) {
    (rows, repeats) = (band.fabric.rows, band.fabric.repeats())
    expect rows.all(row => row.size * repeats == design.stitch_count)
    expect 1 <= longest_float(rows, repeats) <= design.limit
    expect only_wide_motifs_have_accents(lines_of(rows), design.limit)
  }
}

test "after any edits, turning a band changes no other, and turning it back restores it" (
  steps: List<Edit>,
  which: Which,
) {
  var design = unusual_design()
  for step in steps { apply(edit design, step) }

  before = knit_bands(design)
  design.toggle_turn(ids[which])
  for at, band in knit_bands(design) {
    expect (band == before[at]) == (band.id != ids[which] or band.is_locked)
  }

  design.toggle_turn(ids[which])
  expect knit_bands(design) == before
}

// Firs on 40 stitches at a limit of 4 are one of the two repeats whose mirrored accent has to move.
test "turned firs keep to her limit across the join, with no needless accent in the motif" {
  (stitch_count, limit) = each((96, 7), (96, 9), (40, 4))
  var design = Design("Eskdale")
  design.restyle(0, Look { ..design.bands[0].look, motif: :firs, style: 0 })
  design.set_stitch_count(stitch_count)
  design.set_limit(limit)
  mirror = knit_bands(design)[0].fabric.rows.map(row => row.reversed())
  design.toggle_turn(0)
  rows = knit_bands(design)[0].fabric.rows
  expect longest_float(rows, 2) <= limit < longest_float(mirror, 2)
  expect only_wide_motifs_have_accents(lines_of(rows), limit)
}

// Whether each accent in a motif is in a stretch of it that's wider than the limit, either round
// its own ring or on from the round below into the round above.
fn only_wide_motifs_have_accents(lines: [Text], limit: Int) -> Bool {
  for row, line in lines {
    spiral = "{stranded_line(lines, row - 1)}{line}{stranded_line(lines, row + 1)}"
    for column, mark in line.bytes {
      at = line.size + column
      if mark == 'o' and max(stretch(line.repeat(3), at), stretch(spiral, at)) <= limit {
        return false
      }
    }
  }

  true
}

// A round in one yarn has no float to go on with, so it's given as all background.
fn stranded_line(lines: [Text], row: Int) -> Text {
  if lines.get(row) is some(line) and line.has('.') { line } else { ".".repeat(lines[0].size) }
}

// How many stitches of the motif are in a line with this one.
fn stretch(line: Str, at: Int) -> Int {
  var start = at, end = at
  while start > 0 and line[start - 1] is '#' | 'o' { start -= 1 }
  while end < line.size and line[end] is '#' | 'o' { end += 1 }

  end - start
}

expect only_wide_motifs_have_accents(["##o##."], 4)
expect not only_wide_motifs_have_accents(["##o##."], 5)
