// Lays out a band's chart, so that all the view has to do is draw it.
import colors { Color }
import palette
import ./fit
import ./paths { Bar, Span, is_covered }
import ./scarf { KnitBand }
import ./yarns { Letter, hex }

// A longer repeat is cut into pieces, so that its squares stay large enough on paper.
const most_columns = 40
const ink = hex("#444444")
const paper = hex("#ffffff")

// `squares` are filled with the motif's color, and the rest of the piece with the background's.
pub data Piece { span: Span, squares: List<Bar>, rings: List<Bar> }

pub fn pieces(band: KnitBand) -> List<Piece> {
  // Laid end to end, the pieces are the repeat: no stitch is left out, or shown twice.
  claim result.size >= 1 and result[0].span.from == 0
  claim every piece in result { piece.span.count >= 1 }
  claim every at, piece in result {
    piece.span.from + piece.span.count
      == if at + 1 < result.size { result[at + 1].span.from } else { band.fabric.width }
  }

  claim every piece in result { shows_its_stitches(piece, band) }

  spans(band.fabric.width).map(span => piece_of(band, span))
}

fn spans(width: Int) -> List<Span> {
  counts = fit.share(width, width.ceil_div(most_columns))
  List.filled_by(counts.size, at => Span { from: counts[..at].sum(), count: counts[at] })
}

fn piece_of(band: KnitBand, span: Span) -> Piece {
  claim result.span == span and shows_its_stitches(result, band)

  Piece {
    span,
    squares: paths.motif_bars(band.fabric, span),
    rings: paths.accent_bars(band.fabric, span),
  }
}

// Read from the bottom up and from right to left, each square gives its own stitch's yarn, and has
// a ring just if that stitch is an accent.
pub spec fn shows_its_stitches(piece: Piece, band: KnitBand) -> Bool {
  height = band.fabric.rows.size
  every row in 0..height {
    every column in 0..piece.span.count {
      stitch = band.fabric.stitch(row, piece.span.from + column)
      (x, y) = (piece.span.count - 1 - column, height - 1 - row)
      yarn_shown(piece, band, x, y) == band.yarn_for(stitch)
        and is_covered(piece.rings, x, y) == stitch.is_accent
    }
  }
}

spec fn yarn_shown(piece: Piece, band: KnitBand, x: Int, y: Int) -> Letter {
  if is_covered(piece.squares, x, y) { band.look.yarns.motif } else { band.look.yarns.background }
}

// The motif's color and the background's. In black and white, the darker yarn gets the ink.
pub fn square_colors(band: KnitBand, is_monochrome: Bool) -> (Color, Color) {
  // She can tell the two yarns apart, whatever their colors.
  claim palette.contrast(result.0, result.1) >= 2.5
  claim if is_monochrome or palette.contrast(band.motif_color, band.background_color) < 2.5 {
    result == (ink, paper) or result == (paper, ink)
  } else {
    result == (band.motif_color, band.background_color)
  }

  (motif, background) = (band.motif_color, band.background_color)
  if not is_monochrome and not band.has_low_contrast() { return (motif, background) }
  if motif.to_oklab().0 <= background.to_oklab().0 { (ink, paper) } else { (paper, ink) }
}
