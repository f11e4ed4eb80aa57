// A band as it will look in wool, with the join down the middle.
import ../paths { Bar, Span }
import ../scarf { KnitBand }

const widest = 64

// The stitches on either side of the join, which are all of them on a narrow tube.
pub fn span_of(band: KnitBand) -> Span {
  count = min(band.fabric.stitch_count, widest)
  Span { from: -(count / 2), count }
}

// A picture of a band's span, in which a stitch is the same size whatever the tube.
pub view Frame(band: KnitBand, label: Str, children: view()) {
  left = (span_of(band).count - widest) / 2

  <svg
    class="frame"
    viewBox="{left} 0 {widest} {band.fabric.rows.size}"
    preserveAspectRatio="none"
    role="img"
    aria-label={label}
  >
    children()
  </svg>
}

pub view BandPicture(band: KnitBand) {
  span = span_of(band)
  outline = paths.chevrons([Bar { x: 0, y: 0, length: span.count }], band.fabric.rows.size)

  <Frame band={band} label="{band.look.motif.label}, knitted">
    // The stroke closes the hairline between one band and the next.
    <path
      class="background"
      d={outline}
      fill={band.background_color}
      stroke={band.background_color}
      stroke-width="0.15"
    />
    <path
      class="motif"
      d={paths.chevrons(paths.motif_bars(band.fabric, span))}
      fill={band.motif_color}
    />
    <path d={outline} fill="url(#wool)"/>
  </Frame>
}
