// The parts that the settings' numbers are entered with.
import browser
import widgets/toasts

// Whether a number has been refused, and she has neither pressed nor typed anything since.
var is_just_refused = false

// Whether her latest press came straight after that.
var is_press_after_refusal = false

// A half-typed number isn't in the design yet, so this field keeps the browser's own undo. Its
// digits can't be dragged to another field, since the browser would then undo the two together.
pub view NumberField(...input) {
  <input
    type="number"
    on.keydown={event.stop_propagation()}
    on.blur={note_refusal(event.handle)}
    on.dragstart={event.prevent_default()}
    on.mount={enter_before_printing(element)}
    ...
  />
}

// Stet refuses a number as she leaves its field, and puts the old one back before a button is
// pressed. Going to another window doesn't count as leaving.
action note_refusal(handle: EventHandle) {
  overlap if running

  field = browser.event_of(handle)?.target?.as<HTMLInputElement>() else return
  if field.validity.valid or field.is_same_node(document.active_element) { return }
  @is_just_refused = true
  if field.validity.bad_input {
    // Stet leaves text such as "e" in a field that was blank, to be refused again at each Tab.
    _ = await Window.next_frame()
    if field.validity.bad_input { field.value = "" }
  } else if field.value.is_empty() {
    // Stet has no notice for this.
    toasts.show("That number can't be blank, so it has been put back.", kind: :warning)
  }
}

// These capture, so as to hear each click first, and even one that dismisses the refusal.
pub fn watch_presses() {
  window.on_click(
    _ => @is_press_after_refusal = replace(edit @is_just_refused, false),
    capture: true,
  )

  // Stet sends an input event of its own for a field that `note_refusal` has cleared.
  window.on_input(input => if input.is_trusted { @is_just_refused = false }, capture: true)
}

// Whether she came to this press straight from a refused number. If so, the figure that's shown is
// one that she meant to replace.
pub fn follows_refusal() -> Bool { @is_press_after_refusal }

// The browser has one undo list for all the fields, and its Undo and Redo act on whichever is next
// in that, wherever she is. This only lets them act on the number that she's in.
pub fn confine_browser_undo(handle: EventHandle) {
  input = browser.event_of(handle)?.as<InputEvent>() else return
  if input.input_type is not "historyUndo" | "historyRedo" { return }
  if input.target?.as<Element>()?.matches("[type=number]:focus") != true { input.prevent_default() }
}

// "Print pattern" enters a number by taking the focus from its field. The browser's Print doesn't.
fn enter_before_printing(field: HTMLElement) {
  window.on_beforeprint(_ => {
    if not field.is_same_node(document.active_element) { return }
    field.blur()
    field.focus(prevent_scroll: true)
  })
}

// Keeps optional fields out of the way. It opens by itself when they first get figures, as from a
// link, and only she closes it.
pub view Fold(title: Str, has_figures: Bool, warning: Text? = none, children: view()) {
  var has_had_figures = has_figures

  task open_for_figures {
    run while has_figures

    @has_had_figures = true
  }

  <details open={@has_had_figures}>
    <summary>
      {title}
      if warning is some(text) { <small class="danger">{text}</small> }
    </summary>
    <div class="stack">children()</div>
  </details>
}
