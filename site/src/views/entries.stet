// The parts that the settings' numbers are entered with.
import browser

// A half-typed number isn't in the design yet, so this field keeps the browser's own undo. Its
// digits can't be dragged out, since that would make one step of undo with the field that they went
// to.
pub view NumberField(...input) {
  <input
    type="number"
    on.keydown={event.stop_propagation()}
    on.dragstart={event.prevent_default()}
    on.mount={enter_before_printing(element)}
    ...
  />
}

// The browser has one undo list for all the fields, and its Undo and Redo act on whichever is next
// in that, wherever she is. This only lets them act on the number that she's in.
pub fn confine_browser_undo(handle: EventHandle) {
  input = browser.event_of(handle)?.as<InputEvent>() else return
  if input.input_type is not "historyUndo" | "historyRedo" { return }
  if input.target?.as<Element>()?.matches("[type=number]:focus") != true { input.prevent_default() }
}

// "Print pattern" enters a number by taking the focus from its field. The browser's Print doesn't.
fn enter_before_printing(field: HTMLElement) {
  window.on_beforeprint(_ => {
    if not field.is_same_node(document.active_element) { return }
    field.blur()
    field.focus(prevent_scroll: true)
  })
}

// Keeps optional fields out of the way. It opens by itself when they first get figures, as from a
// link, and only she closes it.
pub view Fold(title: Str, has_figures: Bool, warning: Text? = none, children: view()) {
  var has_had_figures = has_figures

  task open_for_figures {
    run while has_figures

    @has_had_figures = true
  }

  <details open={@has_had_figures}>
    <summary>
      {title}
      if warning is some(text) { <small class="danger">{text}</small> }
    </summary>
    <div class="stack">children()</div>
  </details>
}
