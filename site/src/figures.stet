// Respaces figures to fill a width. A figure keeps its shape, and only the gaps change.
import ./fit { Room }
import ./stitches { Row, Stitch }

const usual_gap = 2

pub fn room(figures: [Text]) -> Room {
  solid = figures.sum(figure => width_of(figure))
  Room { least: solid + figures.size, natural: solid + usual_gap * figures.size }
}

pub fn height(figures: [Text]) -> Int {
  figures.map(figure => figure.lines().size).max() else panic("a shape has a figure")
}

// Stands the figures in a line, with the last gap split between the two ends.
pub fn draw(figures: [Text], width: Int) -> List<Row> {
  gaps = fit.share(width - figures.sum(figure => width_of(figure)), figures.size)
  var rows = List.filled(height(figures), List.filled(width, Stitch { is_motif: false }))
  var start = gaps[gaps.size - 1].ceil_div(2)
  for index, figure in figures {
    stamp(edit rows, figure, start)
    start += width_of(figure) + gaps[index]
  }

  rows
}

fn stamp(edit rows: List<Row>, figure: Str, start: Int) {
  for row, line in figure.lines().reversed() {
    for column, mark in line.bytes { rows[row][start + column].is_motif = mark == '#' }
  }
}

fn width_of(figure: Str) -> Int { figure.lines()[0].size }
