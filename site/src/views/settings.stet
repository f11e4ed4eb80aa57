// The seed, and the measurements of the tube.
import icons { Icon }
import ../fit
import ../gauge { Density, OwnGauge, Weight }
import ../names
import ../snags
import ../workbench
import ./fold { Fold }
import ./length { LengthSettings }
import ./number_field { NumberField }

pub view SeedSettings() {
  <section class="stack">
    <label>
      "Seed"
      <input
        aria-label="Seed"
        autocomplete="off"
        spellcheck="false"
        value={workbench.current.seed}
        on.input={workbench.change(it => it.reseed(value), field: "seed")}
      />
      <small>"Any word grows a valley. Try a name."</small>
    </label>
    <button class="primary" on.click={new_valley()}>
      <Icon name={icons.dices}/>"New valley"
    </button>
  </section>
}

fn new_valley() {
  seeds = names.other_than(workbench.current.seed)
  workbench.change(it => it.reseed(seeds[Random.below(seeds.size)]))
}

pub view TubeSettings() {
  live design = workbench.current

  <section class="stack">
    <h2>"The tube"</h2>
    <div class="pair">
      <label>
        "Stitches around"
        <NumberField
          min={fit.fewest_stitches}
          max={fit.most_stitches}
          value={@design.stitch_count}
          on.change={workbench.change(it => it.set_stitch_count(value))}
        />
      </label>
      <label>
        "Yarn weight"
        <select
          aria-label="Yarn weight"
          value={@design.weight}
          on.change={workbench.change(it => it.set_weight(value))}
        >
          for weight in Weight.all { <option value={weight.name}>{weight.label}</option> }
        </select>
      </label>
    </div>
    <small class="muted hint">
      if fit.easier_count(@design.stitch_count) is some(easier) {
        "{@design.stitch_count} makes long repeats."
        <button class="link" on.click={workbench.change(it => it.set_stitch_count(easier))}>
          "Use {easier}"
        </button>
      } else {
        "Any count from {fit.fewest_stitches} to {fit.most_stitches} works."
      }
    </small>
    <LimitSlider/>
    <div><SwatchSettings/><LengthSettings/></div>
  </section>
}

view LimitSlider() {
  limit = workbench.current.limit

  <label>
    <span>"Longest float: " <output>"{limit} stitches"</output></span>
    <input
      type="range"
      aria-label="Longest float"
      min={snags.lowest_limit}
      max={snags.highest_limit}
      value={limit}
      on.input={workbench.change(it => it.set_limit(value), field: "limit")}
    />
    <small>
      "A float is the unused yarn, trailing behind the work. Accent stitches break any that are longer."
    </small>
  </label>
}

view SwatchSettings() {
  live own = workbench.current.own_gauge
  live weight = workbench.current.weight

  fn give(own_gauge: OwnGauge) { workbench.change(it => it.set_own_gauge(own_gauge)) }

  <Fold title="Your swatch" has_figures={@own != OwnGauge {}}>
    <div class="pair">
      <DensityField
        label="Stitches to 10 cm"
        given={@own.stitches}
        typical={@weight.stitches}
        on.give={give(OwnGauge { ..@own, stitches: value })}
      />
      <DensityField
        label="Rounds to 10 cm"
        given={@own.rounds}
        typical={@weight.rounds}
        on.give={give(OwnGauge { ..@own, rounds: value })}
      />
      <label>
        "Meters in a ball"
        <NumberField
          min={gauge.shortest_ball}
          max={gauge.longest_ball}
          placeholder="{@weight.ball_meters}"
          value={@own.ball_meters}
          on.change={give(OwnGauge { ..@own, ball_meters: value })}
        />
      </label>
    </div>
    <small class="muted">"A blank field uses the typical figure."</small>
  </Fold>
}

view DensityField(label: Str, given: Density?, typical: Int, on.give: Density?) {
  <label>
    {label}
    <NumberField
      min={gauge.fewest_in_10_cm}
      max={gauge.most_in_10_cm}
      step="0.5"
      placeholder="{typical}"
      value={given}
      on.change={on.give(value)}
    />
  </label>
}
