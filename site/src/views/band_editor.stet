// A small form for choosing one band's motif and yarns by hand, and the way that it faces.
import icons { Icon }
import widgets/menus
import ../motifs { Motif }
import ../scarf { KnitBand }
import ../valley { Look }
import ../workbench
import ../yarns { Letter, letters_in }

pub view BandEditor(band: KnitBand) {
  fn restyle(look: Look) { workbench.change(it => it.restyle(band.id, look)) }

  look = band.look

  <div class="stack">
    <label>
      "Motif"
      <select
        aria-label="Motif"
        value={look.motif}
        on.change={restyle(Look { ..look, motif: value, way: 0 })}
      >
        for motif in Motif.all { <option value={motif.name}>{motif.label}</option> }
      </select>
    </label>
    <div class="segmented" role="group" aria-label="Style">
      for way, style in look.motif.styles() key way {
        <button
          class="small"
          aria-pressed={look.way == way}
          on.click={restyle(Look { ..look, way: u8(way) })}
        >
          {style.label}
        </button>
      }
    </div>
    // Undo can lock a band while its form is open.
    <label>
      <input
        type="checkbox"
        role="switch"
        checked={band.is_turned}
        disabled={band.is_locked}
        on.change={workbench.change(it => it.toggle_turn(band.id))}
      />
      "Face the other way"
    </label>
    <YarnSelect
      label="Motif yarn"
      chosen={look.yarns.motif}
      on.choose={restyle(Look { ..look, yarns: look.yarns.with_motif(value) })}
    />
    <YarnSelect
      label="Background yarn"
      chosen={look.yarns.background}
      on.choose={restyle(Look { ..look, yarns: look.yarns.with_background(value) })}
    />
    <button
      disabled={workbench.bands.size == 1}
      on.click={
        menus.close_popover()
        workbench.change(it => it.remove_band(band.id))
      }
    >
      <Icon name={icons.scissors}/>"Remove this band"
    </button>
  </div>
}

view YarnSelect(label: Str, chosen: Letter, on.choose: Letter) {
  basket = workbench.current.basket

  <label>
    {label}
    <select aria-label={label} value={chosen} on.change={on.choose(value)}>
      for letter in letters_in(basket) {
        <option value={letter.name}>"{letter.capital()} · {basket[letter].name}"</option>
      }
    </select>
  </label>
}
