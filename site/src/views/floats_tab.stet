// The floats behind each band, as if the fabric were glass.
import ../current_scarf
import ../floats { trace_floats }
import ../paths
import ../scarf { KnitBand }
import ../workbench
import ./band_picture { Frame, span_of }

pub view FloatsTab() {
  var has_accents = true

  <div class="intro">
    <label>
      <input type="checkbox" role="switch" checked={edit @has_accents}/>"Accent stitches"
    </label>
    <p id="float-report" role="status">
      if @has_accents { <MendedReport/> } else { <UnmendedReport/> }
    </p>
  </div>
  for band in current_scarf.bands.reversed() { <Strands band={band} has_accents={@has_accents}/> }
}

view MendedReport() {
  live in_motifs =
    current_scarf.bands.sum(band => band.fabric.count(it => it.is_accent and it.is_motif))
  live in_all = current_scarf.bands.sum(band => band.fabric.count(it => it.is_accent))

  "The rings are accents. Each half of the scarf has {(@in_all - @in_motifs).with_commas()} in the background, and {@in_motifs.with_commas()} where a motif itself is too wide. "
  "The dashed line is the join. Switch the accents off to see what they prevent."
}

view UnmendedReport() {
  live snagging = current_scarf.bands.sum(band => {
    trace_floats(band.fabric.as_drawn(), band.fabric.stitch_count)
      .count(float => float.length > band.fabric.limit)
  })

  "Without accents, {@snagging.with_commas()} floats in each half would pass behind more than {workbench.current.limit} stitches, and hang in loops that catch. "
  "This is only a look: your chart always has its accents."
}

view Strands(band: KnitBand, has_accents: Bool) {
  live fabric = band.fabric
  live span = span_of(band)
  live found =
    trace_floats(if has_accents { @fabric.rows } else { @fabric.as_drawn() }, @fabric.stitch_count)
  live picture = if has_accents {
    paths.motif_bars(@fabric, @span)
  } else {
    paths.drawn_bars(@fabric, @span)
  }

  live longest = floats.longest(@found)
  live short = @found.filter(float => float.length <= @fabric.limit)
  live long = @found.filter(float => float.length > @fabric.limit)

  <div class="strands" id="floats-{band.number}">
    <Frame band={band} label="The floats behind {band.look.motif.label}">
      <g opacity="0.4">
        <rect width={@span.count} height={@fabric.rows.size} fill={band.background_color}/>
        <path d={paths.squares(@picture)} fill={band.motif_color}/>
      </g>
      <g class="floats" class.faded={not has_accents}>
        <path class="edges" d={paths.strands(@fabric, @span, @short)}/>
        <path
          d={paths.strands(@fabric, @span, @short.filter(it => not it.is_motif_yarn))}
          stroke={band.background_color}
        />
        <path
          d={paths.strands(@fabric, @span, @short.filter(it => it.is_motif_yarn))}
          stroke={band.motif_color}
        />
      </g>
      <path class="floats snags" d={paths.strands(@fabric, @span, @long)}/>
      if has_accents {
        <path class="accents" d={paths.rings(paths.accent_bars(@fabric, @span))}/>
      }
      <path class="join" d="M{@span.from + @span.count} 0v{@fabric.rows.size}"/>
    </Frame>
    <div>
      <strong>{band.look.motif.label}</strong>
      <small class={if @long.is_empty() { "muted" } else { "danger" }}>
        "Longest float: {@longest}"
      </small>
    </div>
  </div>
}
