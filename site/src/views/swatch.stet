// A band as it will look in wool, with the join down the middle.
import ../paths { Bar, Span }
import ../scarf { KnitBand }

const widest = 56

pub view Swatch(band: KnitBand) {
  live count = min(band.fabric.stitch_count, widest)
  live span = Span { from: -(@count / 2), count: @count }
  live height = band.fabric.rows.size
  live outline = paths.chevrons([Bar { x: 0, y: 0, length: @count }], @height)

  <svg
    class="swatch"
    viewBox="{(@count - widest) / 2} 0 {widest} {@height}"
    role="img"
    aria-label="{band.look.motif.label}, knitted"
  >
    <path class="background" d={@outline} fill={band.background_color}/>
    <path
      class="motif"
      d={paths.chevrons(paths.motif_bars(band.fabric, @span))}
      fill={band.motif_color}
    />
    <path d={@outline} fill="url(#wool)"/>
  </svg>
}

// The shadows between the legs of the stitches. It's drawn once, and every swatch refers to it.
pub view WoolTexture() {
  <svg class="definitions" aria-hidden="true">
    <radialGradient id="leg">
      <stop offset="0.55" stop-color="black"/>
      <stop offset="1" stop-color="black" stop-opacity="0.45"/>
    </radialGradient>
    <mask id="legs" maskUnits="userSpaceOnUse" x="0" y="0" width="20" height="20">
      <rect width="20" height="20" fill="white"/>
      for y in [-5, 15, 35] {
        <ellipse cx="5" cy={y} rx="4.7" ry="13.5" transform="rotate(-21 5 {y})" fill="url(#leg)"/>
        <ellipse cx="15" cy={y} rx="4.7" ry="13.5" transform="rotate(21 15 {y})" fill="url(#leg)"/>
      }
    </mask>
    <pattern id="wool" patternUnits="userSpaceOnUse" width="1" height="1" viewBox="0 0 20 20">
      <rect width="20" height="20" fill="#1c1208" opacity="0.4" mask="url(#legs)"/>
    </pattern>
  </svg>
}
