// The two ways to print: the page's button, and the browser's own Print.
import browser
import ./refusals { follows_refusal }

pub fn print_pattern() {
  if not follows_refusal() { Window.print() }
}

// "Print pattern" enters a number by taking the focus from its field. The browser's Print doesn't.
pub fn enter_before_printing(field: HTMLElement) {
  window.on_beforeprint(_ => {
    if not field.is_same_node(document.active_element) { return }
    field.blur()
    field.focus(prevent_scroll: true)
  })
}
