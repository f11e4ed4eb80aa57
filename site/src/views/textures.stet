// Shading that's drawn once, for other pictures to refer to. "curve" rounds off the tube, and
// "wool" is the shadows between the legs of the stitches.

pub view Textures() {
  <svg class="definitions" aria-hidden="true">
    <linearGradient id="curve">
      <stop offset="0" stop-color="black" stop-opacity="0.4"/>
      <stop offset="0.12" stop-color="black" stop-opacity="0"/>
      <stop offset="0.35" stop-color="white" stop-opacity="0.08"/>
      <stop offset="0.8" stop-color="black" stop-opacity="0.03"/>
      <stop offset="1" stop-color="black" stop-opacity="0.45"/>
    </linearGradient>
    <radialGradient id="leg">
      <stop offset="0.55" stop-color="black"/>
      <stop offset="1" stop-color="black" stop-opacity="0.45"/>
    </radialGradient>
    <mask id="legs" maskUnits="userSpaceOnUse" x="0" y="0" width="20" height="20">
      <rect width="20" height="20" fill="white"/>
      for y in [-5, 15, 35] {
        <ellipse cx="5" cy={y} rx="4.7" ry="13.5" transform="rotate(-21 5 {y})" fill="url(#leg)"/>
        <ellipse cx="15" cy={y} rx="4.7" ry="13.5" transform="rotate(21 15 {y})" fill="url(#leg)"/>
      }
    </mask>
    <pattern id="wool" patternUnits="userSpaceOnUse" width="1" height="1" viewBox="0 0 20 20">
      <rect width="20" height="20" fill="#1c1208" opacity="0.4" mask="url(#legs)"/>
    </pattern>
  </svg>
}
