// The field that each of the settings' numbers is typed in.
import browser
import ./printing
import ./refusals

// Its digits can't be dragged to another field, since the browser would then undo the two together.
pub view NumberField(...input) {
  <input
    type="number"
    on.blur={refusals.note_refusal(event.handle)}
    on.dragstart={event.prevent_default()}
    on.mount={printing.enter_before_printing(element)}
    ...
  />
}
