// The pattern, as it's printed.
import ../current_scarf
import ../estimate { strand_cm, strands_in_a_tassel, tail_cm, tassels }
import ../gauge { show_size }
import ../scarf { yarns_to_cut }
import ../workbench
import ./chart { Chart }
import ./hanging { Hanging }
import ./materials { Materials }

pub view Pattern() {
  var is_monochrome = false
  var is_written = false

  <div class="options screen-only">
    <label>
      <input type="checkbox" role="switch" checked={edit @is_monochrome}/>"Black and white"
    </label>
    <label>
      <input type="checkbox" role="switch" checked={edit @is_written}/>"Rounds in words"
    </label>
  </div>
  <article class="pattern">
    <Cover/>
    <h3>"To knit it"</h3>
    <Steps/>
    <h3 class="new-sheet">"Charts"</h3>
    <p>
      "Read every round from right to left, and from the bottom up. A ring marks an accent: knit it in the color of its square, like any other stitch."
    </p>
    <div class="charts">
      for at, band in current_scarf.bands {
        <Chart
          band={band}
          to_cut={yarns_to_cut(current_scarf.bands, at)}
          is_monochrome={@is_monochrome}
          is_written={@is_written}
        />
      }
    </div>
  </article>
}

view Cover() {
  <div class="cover">
    <div>
      <hgroup>
        <h2>{current_scarf.title}</h2>
        <p>"A valley to knit: a tubular scarf in stranded colorwork"</p>
      </hgroup>
      <Facts/>
      <h3>"Yarn"</h3>
      <Materials/>
    </div>
    <div class="paper-only"><Hanging/></div>
  </div>
}

view Facts() {
  design = workbench.current
  (weight, gauge) = (design.weight, design.gauge())
  source = gauge_source(design.own_gauge.stitches is not none, design.own_gauge.rounds is not none)

  <dl class="facts">
    <dt>"Width, flat"</dt><dd>{show_size(current_scarf.width_mm)}</dd>
    <dt>"Length"</dt><dd>{show_size(current_scarf.length_mm)}</dd>
    <dt>"Weight"</dt><dd>"{weight.label}, on about {weight.needle} needles"</dd>
    <dt>"Gauge"</dt>
    <dd>"{gauge.stitches} sts and {gauge.rounds} rounds to 10 cm{source}"</dd>
  </dl>
}

table gauge_source(has_stitches: Bool, has_rounds: Bool) -> Str {
  true  | true  => " (your swatch)"
  true  | false => " (your stitches, typical rounds)"
  false | true  => " (typical stitches, your rounds)"
  false | false => ""
}

// A count that stands next to a length is spelled out.
const number_words = ["no", "one", "two", "three", "four", "five", "six"]

view Steps() {
  design = workbench.current
  first = current_scarf.bands[0].first_yarn().capital()
  last = current_scarf.bands[current_scarf.bands.size - 1].last_yarn().capital()
  strands = number_words[strands_in_a_tassel]

  <ol class="steps">
    <li>
      "With {first}, cast on {design.stitch_count} stitches. Place a marker, and join without twisting."
    </li>
    <li>
      "Knit the charts in order, as rounds 1 to {current_scarf.rounds}. Carry the resting yarn loosely behind. It never passes more than {design.limit} stitches."
    </li>
    <li>
      "Don't carry a yarn behind a round in one color. Leave it at the marker, and twist it in there on every round until you take it up. Leave a {tail_cm} cm tail when you join a yarn, and when a chart says to cut one."
    </li>
    <li>
      "Put the stitches on a holder, weave in the ends, and knit a second half just the same. Graft the two together with {last}, so that the valley stands upright on both ends."
    </li>
    <li>
      "Block it flat. Close each end with {tassels(design.stitch_count)} tassels of {first}, each of {strands} {strand_cm} cm strands, knotted through both layers."
    </li>
  </ol>
}
