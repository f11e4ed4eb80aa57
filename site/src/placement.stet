// Suggests where accents would look best: evenly spaced, centered, and clear of outlines and of
// each other, so that they read as falling snow. This is only taste. mending.stet keeps the rules.
import ./mending { Place, is_flanked }
import ./snags { FloatLimit, snags_at, snags_over }
import ./stitches { Row, Stitch }

// Stitches of one yarn in a line. A run may go off the end of its row and on at the beginning.
data Run { row: Int, start: Int, length: Int, is_motif: Bool }

// The stitches that touch one in the rows above and below: rows up, columns along, and a weight.
const touching = [(-1, 0, 12), (1, 0, 12), (-1, -1, 4), (-1, 1, 4), (1, -1, 4), (1, 1, 4)]

pub fn suggest(drawn: List<Row>, limit: FloatLimit) -> List<Place> {
  var rows = copy drawn, wishes = List<Place>()
  for row, stitches in drawn {
    for run in runs_of(stitches, row).filter(run => run.length > limit) {
      choices = spacings(run.length, limit)
      best = choices.min_by(offsets => ugliness(rows, run, offsets, limit))
        else panic("every long run has a spacing")
      for offset in best {
        column = (run.start + offset) % stitches.size
        rows[row][column].is_accent = true
        wishes.push(Place { row, column })
      }
    }
  }

  wishes
}

// For a repeat that has its accents, and only snags across the join: one more for each such float.
pub fn suggest_at_joins(mended: List<Row>, limit: FloatLimit) -> List<Place> {
  var rows = copy mended, wishes = List<Place>()
  for row in 1..rows.size {
    width = rows[row].size
    starts = List
      .filled_by(limit, at => width - limit + at)
      .filter(start => snags_at(rows[row - 1], rows[row], start, limit))
    (first, last) = (starts.first() else continue, starts[starts.size - 1])

    // An accent anywhere from `last` to `first + limit` leaves both sides short enough.
    choices = List.filled_by(first + limit - last + 1, offset => last + offset)
    best = choices.min_by(at => {
      crowding(rows, row - 1 + at / width, at % width) + (2 * at - first - last - limit).abs()
    }) else panic("every stitch at the join is a choice")

    wish = Place { row: row - 1 + best / width, column: best % width }
    rows[wish.row][wish.column].is_accent = true
    wishes.push(wish)
  }

  wishes
}

fn runs_of(stitches: [Stitch], row: Int) -> List<Run> {
  width = stitches.size
  starts =
    List.filled_by(width, at => at).filter(at => stitches[at] != stitches[(at + width - 1) % width])
  List.filled_by(starts.size, index => {
    start = starts[index]
    end = starts.get(index + 1) else (starts[0] + width)
    Run { row, start, length: end - start, is_motif: stitches[start].is_motif }
  })
}

// Every way to break a run with evenly spaced accents, none of which could be left out.
fn spacings(length: Int, limit: FloatLimit) -> List<List<Int>> {
  var found = List<List<Int>>()
  for first in 1..=min(limit, length - 2) {
    if length - first - 1 <= limit {
      found.push([first])
      continue
    }

    for step in max(limit + 1 - first, 2)..=limit + 1 {
      count = 1 + (length - first - 1 - limit).ceil_div(step)
      if first + (count - 1) * step < length - 1 and (count == 2 or 2 * step - 1 > limit) {
        found.push(List.filled_by(count, index => first + index * step))
      }
    }
  }

  found
}

fn ugliness(rows: [Row], run: Run, offsets: [Int], limit: FloatLimit) -> Int {
  columns = offsets.map(offset => (run.start + offset) % rows[run.row].size)
  (before, after) = (offsets[0], run.length - 1 - offsets[offsets.size - 1])
  between = if offsets.size > 1 { offsets[1] - offsets[0] - 1 } else { before }

  // Accents that touch are worse inside a motif, where they look like a crack.
  care = if run.is_motif { 3 } else { 1 }
  5 * offsets.size
    + (before - after).abs()
    + (between - min(before, after)).abs() / 2
    + care * columns.sum(column => crowding(rows, run.row, column))
    + (if snags_at_join(rows, run, columns, limit) { 100 } else { 0 })
}

// An accent that touches its own yarn in the next row blurs an outline, or starts a stripe.
fn crowding(rows: [Row], row: Int, column: Int) -> Int {
  if not is_flanked(rows, row, column) { return 200 }
  width = rows[row].size
  var cost = 0
  for (rise, shift, weight) in touching {
    near = rows.get(row + rise) else continue
    if near[(column + shift + width) % width].takes_motif_yarn() != rows[row][column].is_motif {
      cost += weight
    }
  }

  cost
}

// Whether these accents would leave a long float coming up from the round below.
fn snags_at_join(rows: [Row], run: Run, columns: [Int], limit: FloatLimit) -> Bool {
  width = rows[run.row].size
  if run.row == 0 or (run.start > 0 and run.start + run.length <= width) { return false }
  var tried = copy rows[run.row]
  for column in columns { tried[column].is_accent = true }

  snags_over(rows[run.row - 1], tried, width, limit)
}
