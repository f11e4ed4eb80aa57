// Decides what Ctrl+Z does, and the browser's own Undo and Redo.
//
// A half-typed number isn't in the design yet, so in a number's field they're left to the browser.
// Anywhere else, the keys undo the design, and the browser's commands do nothing. That goes for
// text fields too, where the browser would only bring back a seed's letters, and not the bands that
// typing them replaced.
import browser
import widgets/shortcuts
import ../workbench

type Step = undo | redo

const commands = [
  shortcuts.Command { id: Step.undo, label: "Undo", keys: "mod+z" },
  shortcuts.Command { id: Step.redo, label: "Redo", keys: "mod+shift+z" },
]

var listener = shortcuts.Listener()

pub fn hear_key(key: KeyEvent) {
  if is_in_number(key.handle) { return }
  step = @listener.press(KeyEvent { ..key, in_text_field: false }, commands) else return
  match step {
    :undo => workbench.step_back()
    :redo => workbench.step_forward()
  }
}

// The browser has one undo list for all the fields, and its Undo and Redo act on whichever is next
// in that, wherever she is. This only lets them act on the number that she's in.
pub fn confine_browser_undo(handle: EventHandle) {
  input = browser.event_of(handle)?.as<InputEvent>() else return
  if input.input_type is not "historyUndo" | "historyRedo" { return }
  if not is_in_number(handle) { input.prevent_default() }
}

// Whether this event is for the number's field that she's in.
fn is_in_number(handle: EventHandle) -> Bool {
  browser.event_of(handle)?.target?.as<Element>()?.matches("[type=number]:focus") == true
}
