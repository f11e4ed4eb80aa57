// One band's chart: a square for each stitch of its repeat.
import colors { Color }
import ../fit
import ../paths { Span }
import ../scarf { KnitBand }
import ../workbench
import ../written { describe_round }
import ../yarns { Letter, hex }

// A longer repeat is cut into pieces, so that its squares stay large enough on paper.
const most_columns = 40
const square_pixels = 15
const ink = hex("#444444")
const paper = hex("#ffffff")

pub view Chart(band: KnitBand, is_monochrome: Bool, is_written: Bool) {
  fabric = band.fabric
  (motif, background) = square_colors(band, is_monochrome)

  <figure class="chart" id="chart-{band.number}" class.written={is_written}>
    <figcaption>
      <h4>"{band.number}. {band.look.motif.label}"</h4>
      <p class="repeat">
        "{fabric.width} stitches, {fabric.repeats().with_noun("time", "times")} around"
      </p>
      <p class="key">
        <Key letter={band.look.yarns.background} color={background}/>
        <Key letter={band.look.yarns.motif} color={motif}/>
      </p>
    </figcaption>
    if fabric.width > most_columns {
      <p>"Knit each round across all of these pieces, in turn."</p>
    }
    for span in pieces(fabric.width) key span.from {
      <Grid band={band} span={span} motif={motif} background={background}/>
    }
    if is_written {
      <ol start={band.first_round}>
        for row in 0..fabric.rows.size { <li>{describe_round(band, row)}</li> }
      </ol>
    }
  </figure>
}

// The motif's color and the background's. In black and white, the darker yarn gets the ink.
fn square_colors(band: KnitBand, is_monochrome: Bool) -> (Color, Color) {
  (motif, background) = (band.motif_color, band.background_color)
  if not is_monochrome { return (motif, background) }
  if motif.to_oklab().0 <= background.to_oklab().0 { (ink, paper) } else { (paper, ink) }
}

fn pieces(width: Int) -> List<Span> {
  counts = fit.share(width, width.ceil_div(most_columns))
  List.filled_by(counts.size, at => Span { from: counts[..at].sum(), count: counts[at] })
}

pub view Key(letter: Letter, color: Color) {
  <span class="yarn">
    <svg viewBox="0 0 12 12" aria-hidden="true">
      <rect x="0.5" y="0.5" width="11" height="11" fill={color}/>
    </svg>
    "{letter.capital()} {workbench.current.basket.get(letter)?.name else ""}"
  </span>
}

view Grid(band: KnitBand, span: Span, motif: Color, background: Color) {
  (width, height) = (span.count, band.fabric.rows.size)

  <svg
    class="grid"
    viewBox="-0.1 -0.1 {width + 2} {height + 1}"
    width={(width + 2) * square_pixels}
    role="img"
    aria-label="Band {band.number}, stitches {span.from + 1} to {span.from + width}"
  >
    <rect width={width} height={height} fill={background}/>
    <path class="squares" d={paths.squares(paths.motif_bars(band.fabric, span))} fill={motif}/>
    <path class="rules" d={paths.rules(width, height)}/>
    <path class="accents" d={paths.rings(paths.accent_bars(band.fabric, span))}/>
    for row in 0..height {
      <text class="round" x={F64(width) + 0.3} y={F64(height - row) - 0.28}>
        "{band.first_round + row}"
      </text>
    }
    for column in 0..width {
      number = span.from + column + 1
      if number == 1 or number % 5 == 0 {
        <text class="stitch" x={F64(width - column) - 0.5} y={F64(height) + 0.75}>"{number}"</text>
      }
    }
  </svg>
}
