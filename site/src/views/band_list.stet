// The bands, stacked as they're knitted, each with its buttons.
import icons { Icon }
import ../scarf { KnitBand }
import ../workbench
import ./swatch { Swatch }

pub view BandList() {
  <ul class="bands" aria-label="Bands">
    for band in workbench.bands.reversed() { <li><BandRow band={band}/></li> }
  </ul>
}

view BandRow(band: KnitBand) {
  <div class="band" id="band-{band.number}" class.locked={band.is_locked}>
    <Swatch band={band}/>
    <div class="caption">
      <strong>{band.look.motif.label}</strong>
      <small class="muted">"{band.fabric.repeats()} × {band.fabric.width} sts"</small>
    </div>
    <div class="buttons">
      <button
        class="ghost icon small lock"
        aria-label="Lock band {band.number}"
        aria-pressed={band.is_locked}
        data-tip={if band.is_locked { "Unlock" } else { "Keep this band" }}
        on.click={workbench.change(it => it.toggle_lock(band.id))}
      >
        <Icon name={if band.is_locked { icons.lock } else { icons.lock_open }}/>
      </button>
    </div>
  </div>
}
