// The page's title, and the buttons that act on the whole design.
import icons { Icon }
import ../sharing
import ../workbench
import ./printing { print_pattern }

pub view Masthead() {
  <header class="masthead">
    <hgroup>
      <h1>"A Valley to Knit"</h1>
      <p>"Grow a landscape, lock the bands you like, and print a chart for a tubular scarf."</p>
    </hgroup>
    <div class="row">
      <button
        class="ghost icon"
        aria-label="Undo"
        data-tip="Undo"
        disabled={not workbench.history.can_undo()}
        on.click={workbench.step_back()}
      >
        <Icon name={icons.undo_2}/>
      </button>
      <button
        class="ghost icon"
        aria-label="Redo"
        data-tip="Redo"
        disabled={not workbench.history.can_redo()}
        on.click={workbench.step_forward()}
      >
        <Icon name={icons.redo_2}/>
      </button>
      <button class="ghost" on.click={sharing.copy_link()}>
        <Icon name={icons.link}/>"Copy link"
      </button>
      <button class="outlined" on.click={print_pattern()}>
        <Icon name={icons.printer}/>"Print pattern"
      </button>
    </div>
  </header>
}
