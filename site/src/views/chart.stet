// One band's chart: a square for each stitch of its repeat.
import colors { Color }
import ../charting { Piece, square_colors }
import ../paths
import ../scarf { KnitBand }
import ../workbench
import ../written { describe_round }
import ../yarns { Letter }

const square_pixels = 15

pub view Chart(band: KnitBand, to_cut: [Letter], is_monochrome: Bool, is_written: Bool) {
  fabric = band.fabric
  (motif, background) = square_colors(band, is_monochrome)
  pieces = charting.pieces(band)

  <figure class="chart" id="chart-{band.number}" class.written={is_written}>
    <figcaption>
      <h4>
        "{band.number}. {band.look.motif.label}"
        if band.is_turned { " " <span class="turned">"turned"</span> }
      </h4>
      <p class="repeat">
        "{fabric.width} stitches, {fabric.repeats().with_noun("time", "times")} around"
      </p>
      <p class="key">
        <Key letter={band.look.yarns.background} color={background}/>
        <Key letter={band.look.yarns.motif} color={motif}/>
      </p>
      if band.has_low_contrast() {
        <p class="reason">"In black and white, as these yarns have low contrast."</p>
      }
    </figcaption>
    if pieces.size > 1 {
      <p>"Knit each round across all of these pieces, in turn."</p>
    }
    for piece in pieces key piece.span.from {
      <Grid band={band} piece={piece} motif={motif} background={background}/>
    }
    if is_written {
      <ol start={band.first_round}>
        for row in 0..fabric.rows.size { <li>{describe_round(band, row)}</li> }
      </ol>
    }
    if not to_cut.is_empty() {
      <p class="cut">"Then cut {to_cut.map(letter => letter.capital()).join(" and ")}."</p>
    }
  </figure>
}

pub view Key(letter: Letter, color: Color) {
  <span class="yarn">
    <svg viewBox="0 0 12 12" aria-hidden="true">
      <rect x="0.5" y="0.5" width="11" height="11" fill={color}/>
    </svg>
    <span>"{letter.capital()} {workbench.current.basket[letter].name}"</span>
  </span>
}

view Grid(band: KnitBand, piece: Piece, motif: Color, background: Color) {
  span = piece.span
  (width, height) = (span.count, band.fabric.rows.size)

  <svg
    class="grid"
    viewBox="-0.1 -0.1 {width + 2} {height + 1}"
    width={(width + 2) * square_pixels}
    role="img"
    aria-label="Band {band.number}, stitches {span.from + 1} to {span.from + width}"
  >
    <rect width={width} height={height} fill={background}/>
    <path class="squares" d={paths.squares(piece.squares)} fill={motif}/>
    <path class="rules" d={paths.rules(width, height)}/>
    <path class="accents" d={paths.rings(piece.rings)}/>
    for row in 0..height {
      <text class="round" x={F64(width) + 0.3} y={F64(height - row) - 0.28}>
        "{band.first_round + row}"
      </text>
    }
    for column in 0..width {
      number = span.from + column + 1
      if number == 1 or number % 5 == 0 {
        <text class="stitch" x={F64(width - column) - 0.5} y={F64(height) + 0.75}>"{number}"</text>
      }
    }
  </svg>
}
