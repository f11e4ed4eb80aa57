// Notices a press that comes straight from a refused number, so that a button can let it go by.
import browser
import widgets/toasts

// A number has been refused, and she has neither pressed nor typed anything since.
var is_refusal_pending = false

// Each press takes over any pending refusal, and this keeps it for that press's own handler.
var should_skip_press = false

// Stet refuses a number as she leaves its field, and puts the old one back before a button is
// pressed. Going to another window doesn't count as leaving.
pub action note_refusal(handle: EventHandle) {
  overlap if running

  field = browser.event_of(handle)?.target?.as<HTMLInputElement>() else return
  if field.validity.valid or field.is_same_node(document.active_element) { return }
  @is_refusal_pending = true
  if field.validity.bad_input {
    // Stet leaves text such as "e" in a field that was blank, to be refused again at each Tab.
    _ = await Window.next_frame()
    if field.validity.bad_input { field.value = "" }
  } else if field.value.is_empty() {
    // Stet has no notice for this.
    toasts.show("That number can't be blank, so it has been put back.", kind: :warning)
  }
}

// These capture, so as to hear each click first, and even one that dismisses the refusal.
pub fn watch_presses() {
  window.on_click(_ => @should_skip_press = replace(edit @is_refusal_pending, false), capture: true)

  // Stet sends an input event of its own for a field that `note_refusal` has cleared.
  window.on_input(input => if input.is_trusted { @is_refusal_pending = false }, capture: true)
}

// Whether she came to this press straight from a refused number. If so, the figure that's shown is
// one that she meant to replace.
pub fn follows_refusal() -> Bool { @should_skip_press }
