// The seed, and the measurements of the tube.
import icons { Icon }
import ../gauge { Weight }
import ../workbench

pub view SeedSettings() {
  <section class="stack">
    <label>
      "Seed"
      <input
        aria-label="Seed"
        autocomplete="off"
        spellcheck="false"
        value={workbench.current.seed}
        on.input={workbench.change(it => it.reseed(value), field: "seed")}
      />
      <small>"Any word grows a valley. Try a name."</small>
    </label>
    <button class="primary" on.click={workbench.new_valley()}>
      <Icon name={icons.dices}/>"New valley"
    </button>
  </section>
}

pub view TubeSettings() {
  live design = workbench.current

  <section class="stack">
    <h2>"The tube"</h2>
    <label>
      "Stitches around"
      <input
        type="number"
        min="32"
        max="240"
        value={@design.stitch_count}
        on.change={workbench.change(it => it.stitch_count = value)}
      />
    </label>
    <label>
      "Yarn weight"
      <select
        aria-label="Yarn weight"
        value={@design.weight}
        on.change={workbench.change(it => it.weight = value)}
      >
        for weight in Weight.all { <option value={weight.name}>{weight.label}</option> }
      </select>
    </label>
    <label>
      <span>"Longest float: " <output>"{@design.limit} stitches"</output></span>
      <input
        type="range"
        aria-label="Longest float"
        min="4"
        max="12"
        value={@design.limit}
        on.input={workbench.change(it => it.limit = value, field: "limit")}
      />
      <small>"Shorter floats snag less, and need more accents."</small>
    </label>
  </section>
}
