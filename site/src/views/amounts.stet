// How much she has of each yarn, and whether that's enough.
import widgets/toasts
import ../current_scarf
import ../workbench
import ../yarns { Amount, Letter, Yarn, least_amount, letters_in, most_amount }
import ./fold { Fold }
import ./number_field { NumberField }
import ./refusals { follows_refusal }

pub view Amounts() {
  live basket = workbench.current.basket
  live short = current_scarf.estimates.count(line => line.short() > 0)

  <Fold
    title="Yarn you have"
    warning={if @short > 0 { "{@short} short" } else { none }}
    has_figures={@basket.any((_, yarn) => yarn.amount is not none)}
  >
    <small class="muted">"In meters. Leave a yarn blank to buy it all."</small>
    <ul class="amounts" aria-label="Amounts">
      for letter in letters_in(@basket) { <AmountRow letter={letter} yarn={@basket[letter]}/> }
    </ul>
    // It's never disabled, since pressing it is what enters an amount that she has just typed.
    <button data-tip="Recolor unlocked bands that use a short yarn" on.click={make_yarn_last()}>
      "Make my yarn last"
    </button>
  </Fold>
}

view AmountRow(letter: Letter, yarn: Yarn) {
  live line = current_scarf.estimates.first_where(it => it.letter == letter)
  live short = @line?.short() else 0

  fn give(amount: Amount?) {
    workbench.change(it => it.edit_yarn(letter, Yarn { ..yarn, amount }))
  }

  <li id="amount-{letter.name}">
    <span class="name"><b>{letter.capital()}</b>" {yarn.name}"</span>
    <NumberField
      aria-label="Meters you have of yarn {letter.capital()}"
      min={least_amount}
      max={most_amount}
      value={yarn.amount}
      on.change={give(value)}
    />
    if @short > 0 {
      <small class="danger">"{@short.with_commas()} m short"</small>
    } else if @line is some(line) {
      <small class="muted">"needs {line.meters.with_commas()} m"</small>
    } else {
      <small class="muted">"not used"</small>
    }
  </li>
}

fn make_yarn_last() {
  if follows_refusal() { return }
  before = workbench.current.bands
  workbench.change(it => it.make_yarn_last())
  changed = workbench.current.bands.count(band => not before.has(band))
  done = if changed == 0 {
    "Changed no bands."
  } else {
    "Changed {changed.with_noun("band", "bands")}."
  }

  still_short = current_scarf.estimates
    .filter(line => line.short() > 0)
    .map(line => "{line.letter.capital()} is still {line.short().with_commas()} m short.")
  if still_short.is_empty() {
    toasts.show("{done} No yarn is short.", kind: :success)
  } else {
    toasts.show("{done} {still_short.join(" ")}", kind: :warning, duration: 10s)
  }
}
