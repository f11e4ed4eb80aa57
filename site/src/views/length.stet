// The length that she wants, and the button that fits the scarf to it.
import widgets/toasts
import ../current_scarf
import ../design { Obstacle, most_bands }
import ../gauge { longest_cm, shortest_cm, show_size }
import ../workbench
import ./fold { Fold }
import ./number_field { NumberField }
import ./refusals { follows_refusal }

pub view LengthSettings() {
  live length_cm = workbench.current.length_cm

  <Fold title="Your length" has_figures={@length_cm is not none}>
    <div class="asking">
      <label>
        "Length in cm"
        <NumberField
          min={shortest_cm}
          max={longest_cm}
          value={@length_cm}
          on.change={workbench.change(it => it.set_length(value))}
        />
      </label>
      // It's never disabled, since pressing it is what enters a length that she has just typed.
      <button data-tip="Add or remove unlocked bands" on.click={fit_to_length()}>
        "Fit to length"
      </button>
    </div>
    <small class="muted">"From {shortest_cm} to {longest_cm}, without the fringe."</small>
  </Fold>
}

fn fit_to_length() {
  if follows_refusal() { return }
  if workbench.current.obstacle() is some(obstacle) {
    toasts.show(explain(obstacle), kind: :warning, duration: 10s)
    return
  }

  before = workbench.current
  workbench.change(it => it.fit_to_length())
  size = show_size(current_scarf.length_mm)
  if workbench.current == before {
    toasts.show("The scarf already fits, at {size}.")
  } else {
    toasts.show(
      "The scarf is now {size}, with {current_scarf.bands.size.with_noun("band", "bands")}.",
      kind: :success,
    )
  }
}

table explain(obstacle: Obstacle) -> Text {
  :no_length       => "Give a length first."
  :locked_too_long => "Your locked bands alone are too long for that length, so no band has changed."
  :too_many_locked => "Your locked bands leave too few of the {most_bands} places to reach that length, so no band has changed."
}
