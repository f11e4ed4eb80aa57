// The yarns that the knitter has, and some ready-made baskets.
import icons { Icon }
import widgets/toasts
import ../workbench
import ../yarns { Colorway, Letter, Yarn, letters_in }
import ./amounts { Amounts }

pub view BasketSettings() {
  live basket = workbench.current.basket

  <section class="stack">
    <h2>"The basket"</h2>
    <div class="colorways" role="group" aria-label="Ready-made baskets">
      for colorway in Colorway.all {
        <button class="plain" on.click={choose(colorway)}>
          <span class="stripes">
            for letter, yarn in colorway.basket() key letter {
              <span style.background-color={yarn.color}></span>
            }
          </span>
          {colorway.label}
        </button>
      }
    </div>
    <ul class="yarns" tabindex="-1" aria-label="Yarns">
      for letter in letters_in(@basket) { <YarnRow letter={letter} yarn={@basket[letter]}/> }
    </ul>
    <div class="row">
      <button
        disabled={@basket.size == Letter.all.size}
        on.click={workbench.change(it => it.add_yarn())}
      >
        <Icon name={icons.plus}/>"Add a yarn"
      </button>
      <button data-tip="Pick the unlocked bands' yarns afresh" on.click={recolor()}>
        <Icon name={icons.palette}/>"Recolor"
      </button>
    </div>
    <Amounts/>
  </section>
}

view YarnRow(letter: Letter, yarn: Yarn) {
  <li>
    <span class="ball" style.background-color={yarn.color} data-tip="Change this color">
      <input
        type="color"
        aria-label="Color of yarn {letter.capital()}"
        value={yarn.color}
        on.input={edit_yarn(letter, Yarn { ..yarn, color: value }, "color")}
      />
    </span>
    <b>{letter.capital()}</b>
    <input
      aria-label="Name of yarn {letter.capital()}"
      maxlength="40"
      value={yarn.name}
      on.input={edit_yarn(letter, Yarn { ..yarn, name: value }, "name")}
    />
    <button
      class="ghost icon small"
      aria-label="Remove yarn {letter.capital()}"
      on.click={remove(letter)}
    >
      <Icon name={icons.x}/>
    </button>
  </li>
}

fn edit_yarn(letter: Letter, yarn: Yarn, field: Str) {
  workbench.change(it => it.edit_yarn(letter, yarn), field: "{field} of {letter.name}")
}

fn choose(colorway: Colorway) {
  workbench.change(it => it.use_basket(colorway.basket()))
  if workbench.current.basket != colorway.basket() {
    toasts.show("The yarns of your locked bands have stayed in the basket.")
  }
}

fn recolor() {
  before = workbench.current
  workbench.change(it => it.recolor())
  if workbench.current == before { toasts.show("Recoloring found nothing to change.") }
}

fn remove(letter: Letter) {
  if workbench.current.basket.size <= 2 {
    toasts.show("A pattern needs at least two yarns.", kind: :warning)
  } else if workbench.current.is_reserved(letter) {
    toasts.show("Yarn {letter.capital()} is in a locked band. Unlock that first.", kind: :warning)
  } else {
    workbench.change(it => it.remove_yarn(letter))
  }
}
