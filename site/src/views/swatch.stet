// A band as it will look in wool, with the join down the middle.
import ../paths { Bar, Span }
import ../scarf { KnitBand }

const widest = 64

// The stitches on either side of the join, which are all of them on a narrow tube.
pub fn span_of(band: KnitBand) -> Span {
  count = min(band.fabric.stitch_count, widest)
  Span { from: -(count / 2), count }
}

// A picture of a band's span, in which a stitch is the same size whatever the tube.
pub view Frame(band: KnitBand, label: Str, children: view()) {
  left = (span_of(band).count - widest) / 2

  <svg
    class="frame"
    viewBox="{left} 0 {widest} {band.fabric.rows.size}"
    preserveAspectRatio="none"
    role="img"
    aria-label={label}
  >
    children()
  </svg>
}

pub view Swatch(band: KnitBand) {
  span = span_of(band)
  outline = paths.chevrons([Bar { x: 0, y: 0, length: span.count }], band.fabric.rows.size)

  <Frame band={band} label="{band.look.motif.label}, knitted">
    // The stroke closes the hairline between one band and the next.
    <path
      class="background"
      d={outline}
      fill={band.background_color}
      stroke={band.background_color}
      stroke-width="0.15"
    />
    <path
      class="motif"
      d={paths.chevrons(paths.motif_bars(band.fabric, span))}
      fill={band.motif_color}
    />
    <path d={outline} fill="url(#wool)"/>
  </Frame>
}

// The shadows between the legs of the stitches. It's drawn once, and every swatch refers to it.
pub view WoolTexture() {
  <svg class="definitions" aria-hidden="true">
    <radialGradient id="leg">
      <stop offset="0.55" stop-color="black"/>
      <stop offset="1" stop-color="black" stop-opacity="0.45"/>
    </radialGradient>
    <mask id="legs" maskUnits="userSpaceOnUse" x="0" y="0" width="20" height="20">
      <rect width="20" height="20" fill="white"/>
      for y in [-5, 15, 35] {
        <ellipse cx="5" cy={y} rx="4.7" ry="13.5" transform="rotate(-21 5 {y})" fill="url(#leg)"/>
        <ellipse cx="15" cy={y} rx="4.7" ry="13.5" transform="rotate(21 15 {y})" fill="url(#leg)"/>
      }
    </mask>
    <pattern id="wool" patternUnits="userSpaceOnUse" width="1" height="1" viewBox="0 0 20 20">
      <rect width="20" height="20" fill="#1c1208" opacity="0.4" mask="url(#legs)"/>
    </pattern>
  </svg>
}
