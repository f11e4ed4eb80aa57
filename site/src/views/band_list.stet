// The bands, stacked as they're knitted, each with its buttons.
import icons { Icon }
import extra/sortable { Sortable }
import widgets/menus
import ../current_scarf
import ../design { most_bands }
import ../scarf { KnitBand }
import ../workbench
import ./band_editor { BandEditor }
import ./band_picture { BandPicture }

pub view BandList() {
  live count = current_scarf.bands.size

  <div class="intro">
    <p class="muted">"A locked band stays as it is when you grow a new valley."</p>
    <button
      class="small"
      disabled={@count == most_bands}
      on.click={workbench.change(it => it.add_band(luck()))}
    >
      <Icon name={icons.plus}/>"Add a band"
    </button>
  </div>
  <Sortable
    class="bands"
    label="Bands"
    items={current_scarf.bands.reversed()}
    id={band => band.id}
    name={band => "band {band.number}, {band.look.motif.label}"}
    on.move={workbench.change(it => it.move_band(value.id, it.bands.size - 1 - value.to.index))}
  >
    view row(band) { <BandRow band={band}/> }
  </Sortable>
}

view BandRow(band: KnitBand) {
  <div class="band" id="band-{band.number}" class.locked={band.is_locked}>
    <BandPicture band={band}/>
    <span class="ordinal muted">"{band.number}"</span>
    <div class="caption">
      <div>
        <strong>{band.look.motif.label}</strong>
        if band.is_turned { " " <span class="turned">"turned"</span> }
      </div>
      <small class="muted">"{band.fabric.repeats()} × {band.fabric.width} sts"</small>
    </div>
    <BandButtons band={band}/>
    if band.has_low_contrast() {
      <span class="badge warning">"Low contrast"</span>
    }
  </div>
}

view BandButtons(band: KnitBand) {
  // The band's form is inside its row, so the list would take a press there for the start of a
  // drag.
  <div class="buttons" on.pointerdown={event.stop_propagation()}>
    <button
      class="ghost icon small"
      aria-label="Another motif for band {band.number}"
      data-tip="Try another motif"
      disabled={band.is_locked}
      on.click={workbench.change(it => it.reroll(band.id, luck()))}
    >
      <Icon name={icons.shuffle}/>
    </button>
    <menus.Popover
      class="ghost icon small"
      aria-label="Edit band {band.number}"
      data-tip="Choose the motif and yarns"
      popup_label="Band {band.number}"
      disabled={band.is_locked}
    >
      view label() { <Icon name={icons.pencil}/> }
      <BandEditor band={band}/>
    </menus.Popover>
    <button
      class="ghost icon small lock"
      aria-label="Lock band {band.number}"
      aria-pressed={band.is_locked}
      data-tip={if band.is_locked { "Unlock" } else { "Lock this band" }}
      on.click={workbench.change(it => it.toggle_lock(band.id))}
    >
      <Icon name={if band.is_locked { icons.lock } else { icons.lock_open }}/>
    </button>
  </div>
}

fn luck() -> Int { Random.below(1 << 30) }
