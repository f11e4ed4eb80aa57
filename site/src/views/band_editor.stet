// A small form for choosing one band's motif and yarns by hand, and the way that it faces.
import icons { Icon }
import widgets/menus
import ../current_scarf
import ../motifs { Motif }
import ../scarf { KnitBand }
import ../valley { Look }
import ../workbench
import ../yarns { Letter, Pair, letters_in }

pub view BandEditor(band: KnitBand) {
  fn restyle(look: Look) { workbench.change(it => it.restyle(band.id, look)) }

  look = band.look

  <div class="stack">
    <label>
      "Motif"
      <select
        aria-label="Motif"
        value={look.motif}
        on.change={restyle(Look { ..look, motif: value, style: 0 })}
      >
        for motif in Motif.all { <option value={motif.name}>{motif.label}</option> }
      </select>
    </label>
    <div class="segmented" role="group" aria-label="Style">
      for at, style in look.motif.styles() key at {
        <button
          class="small"
          aria-pressed={look.style == at}
          on.click={restyle(Look { ..look, style: u8(at) })}
        >
          {style.label}
        </button>
      }
    </div>
    // Undo can lock a band while its form is open.
    <label>
      <input
        type="checkbox"
        role="switch"
        checked={band.is_turned}
        disabled={band.is_locked}
        on.change={workbench.change(it => it.toggle_turn(band.id))}
      />
      "Face the other way"
    </label>
    for role in Role.all {
      <YarnSelect
        role={role}
        yarns={look.yarns}
        on.choose={restyle(Look { ..look, yarns: value })}
      />
    }
    <button
      disabled={current_scarf.bands.size == 1}
      on.click={
        menus.close_popover()
        workbench.change(it => it.remove_band(band.id))
      }
    >
      <Icon name={icons.scissors}/>"Remove this band"
    </button>
  </div>
}

table Role   | label: Str {
  motif      | "Motif yarn"
  background | "Background yarn"
}

// A band's yarns as she began to step through a list by the keys, and as they are now.
data Walk { start: Pair, reached: Pair }

// A closed list reports each yarn that the keys pass. So each step is taken from where she began,
// and passing the band's other yarn doesn't leave the two swapped.
view YarnSelect(role: Role, yarns: Pair, on.choose: Pair) {
  var walk: Walk? = none
  var is_stepping = false

  fn choose(letter: Letter) {
    start = if @is_stepping { @walk?.start else yarns } else { yarns }
    reached = if role == :motif { start.with_motif(letter) } else { start.with_background(letter) }
    @walk = if @is_stepping { Walk { start, reached } } else { none }
    on.choose(reached)
  }

  basket = workbench.current.basket

  <label>
    {role.label}
    <select
      aria-label={role.label}
      value={if role == :motif { yarns.motif } else { yarns.background }}
      on.change={choose(value)}
      on.keydown={
        @is_stepping = not opens_list(event)
        // Undo or another tab may have changed the band since her last step.
        if @walk?.reached != yarns { @walk = none }
      }
      on.keyup={@is_stepping = false}
      on.pointerdown={@is_stepping = false}
      on.blur={@walk = none}
    >
      for letter in letters_in(basket) {
        <option value={letter.name}>"{letter.capital()} · {basket[letter].name}"</option>
      }
    </select>
  </label>
}

fn opens_list(key: KeyEvent) -> Bool { key.alt or key.key is " " | "Enter" | "F4" }
