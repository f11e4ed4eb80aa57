// The seed, and the measurements of the tube.
import browser
import icons { Icon }
import ../fit
import ../gauge { Weight }
import ../workbench

pub view SeedSettings() {
  <section class="stack">
    <label>
      "Seed"
      <input
        aria-label="Seed"
        autocomplete="off"
        spellcheck="false"
        value={workbench.current.seed}
        on.input={workbench.change(it => it.reseed(value), field: "seed")}
      />
      <small>"Any word grows a valley. Try a name."</small>
    </label>
    <button class="primary" on.click={workbench.new_valley()}>
      <Icon name={icons.dices}/>"New valley"
    </button>
  </section>
}

pub view TubeSettings() {
  live design = workbench.current

  <section class="stack">
    <h2>"The tube"</h2>
    <div class="pair">
      <label>
        "Stitches around"
        // A half-typed count isn't in the design yet, so this field keeps the browser's own undo.
        <input
          type="number"
          min={fit.fewest_stitches}
          max={fit.most_stitches}
          value={@design.stitch_count}
          on.change={workbench.change(it => it.set_stitch_count(value))}
          on.keydown={event.stop_propagation()}
          on.mount={enter_before_printing(element)}
        />
      </label>
      <label>
        "Yarn weight"
        <select
          aria-label="Yarn weight"
          value={@design.weight}
          on.change={workbench.change(it => it.set_weight(value))}
        >
          for weight in Weight.all { <option value={weight.name}>{weight.label}</option> }
        </select>
      </label>
    </div>
    <small class="muted hint">
      if fit.easier_count(@design.stitch_count) is some(easier) {
        "{@design.stitch_count} makes long repeats."
        <button class="link" on.click={workbench.change(it => it.set_stitch_count(easier))}>
          "Use {easier}"
        </button>
      } else {
        "Any count from {fit.fewest_stitches} to {fit.most_stitches} works."
      }
    </small>
    <LimitSlider/>
  </section>
}

// "Print pattern" enters a count by taking the focus from its field. The browser's Print doesn't.
fn enter_before_printing(field: HTMLElement) {
  window.on_beforeprint(_ => {
    if not field.is_same_node(document.active_element) { return }
    field.blur()
    field.focus(prevent_scroll: true)
  })
}

view LimitSlider() {
  limit = workbench.current.limit

  <label>
    <span>"Longest float: " <output>"{limit} stitches"</output></span>
    <input
      type="range"
      aria-label="Longest float"
      min="4"
      max="12"
      value={limit}
      on.input={workbench.change(it => it.set_limit(value), field: "limit")}
    />
    <small>
      "A float is the unused yarn, trailing behind the work. Accent stitches break any that are longer."
    </small>
  </label>
}
