// Keeps optional fields out of the way. It opens by itself when they first get figures, as from a
// link, and only she closes it.
pub view Fold(title: Str, has_figures: Bool, warning: Text? = none, children: view()) {
  var has_had_figures = has_figures

  task open_for_figures {
    run while has_figures

    @has_had_figures = true
  }

  <details open={@has_had_figures}>
    <summary>
      {title}
      if warning is some(text) { <small class="danger">{text}</small> }
    </summary>
    <div class="stack">children()</div>
  </details>
}
