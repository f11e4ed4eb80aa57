// The finished scarf, hung over a rail.
import ../current_scarf
import ../estimate { tassels }
import ../gauge { show_size }
import ../paths { Span }
import ../workbench

const fringe_length = 20

pub view Preview() {
  var degrees = 0
  live meters = current_scarf.estimates.sum(it => it.meters)

  <Hanging degrees={@degrees}/>
  <label class="turn">
    "Turn the tube" <input type="range" min="0" max="360" value={edit @degrees}/>
  </label>
  <dl class="sizes">
    <dt>"Length"</dt><dd>{show_size(current_scarf.length_mm)}</dd>
    <dt>"Width, flat"</dt><dd>{show_size(current_scarf.width_mm)}</dd>
    <dt>"Yarn"</dt><dd>"about {@meters.with_commas()} m"</dd>
  </dl>
}

// The two ends show opposite sides of the tube. The origin is the scarf's top left corner.
pub view Hanging(degrees: Int = 0) {
  around = workbench.current.stitch_count
  width = around / 2
  from = around * degrees / 360
  height = current_scarf.rounds + fringe_length
  spread = min(0.62 * F64(width), 0.16 * F64(height))
  (left, whole_width) = (-spread - 6.0, F64(width) + 2.0 * spread + 12.0)

  <svg
    class="hanging"
    viewBox="{left} -3 {whole_width} {height + 6}"
    role="img"
    aria-label="The finished scarf"
  >
    <End span={Span { from: from + width, count: width }} lean={spread / F64(height)}/>
    <rect class="rail" x={left + 2.0} y="1" width={whole_width - 4.0} height="3.5" rx="1.75"/>
    <End span={Span { from, count: width }} lean={-spread / F64(height)}/>
  </svg>
}

view End(span: Span, lean: F64) {
  rounds = current_scarf.rounds

  <g class="end-of-scarf" transform="matrix(1 0 {lean} 1 0 0)">
    <Fringe width={span.count} top={rounds}/>
    for band in current_scarf.bands.reversed() {
      height = band.fabric.rows.size
      <g transform="translate(0 {rounds + 1 - band.first_round - height})">
        // Each band reaches a little under the next, so that no hairline shows between them.
        <rect width={span.count} height={F64(height) + 0.3} fill={band.background_color}/>
        <path d={paths.squares(paths.motif_bars(band.fabric, span))} fill={band.motif_color}/>
      </g>
    }
    <rect width={span.count} height={rounds} fill="url(#curve)"/>
  </g>
}

view Fringe(width: Int, top: Int) {
  design = workbench.current
  count = tassels(design.stitch_count)

  <g class="fringe" stroke={design.basket[current_scarf.bands[0].first_yarn()].color}>
    for tassel in 0..count {
      x = (F64(tassel) + 0.5) * F64(width) / F64(count)
      for strand in 0..3 {
        length = fringe_length - (tassel * 5 + strand * 2) % 3
        <path d="M{x} {top}q0 6 {F64(strand - 1) * 1.2} {length}"/>
      }
      <path class="knot" d="M{x} {top + 1}v0.5"/>
    }
  </g>
}
