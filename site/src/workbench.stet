// The design that's being worked on, and its Undo. An edit goes through `change`, which records a
// step. `step_back` and `step_forward` move between those steps. Another tab's save replaces the
// design without any of them.
import extra/undo
import ./design { Design }
import ./notice
import ./saves

pub live current = saves.own_design else saves.first_valley

pub var history = undo.History<Design>.new()

// The field that made the latest change, if a field did.
var busy_field: Text? = none

// The changes that a `field` makes in one entry, such as the letters of a word, are undone
// together.
pub fn change(make_change: fn(edit Design), field: Text? = none) {
  var next = copy @current
  make_change(edit next)
  if next == @current { return }

  if field is none or field != @busy_field { @history.record(@current) }
  @busy_field = field
  save(next)
}

pub fn finish_entry() { @busy_field = none }

pub fn step_back() {
  var design = copy @current
  if @history.undo(edit design) { save(design) }
  finish_entry()
}

pub fn step_forward() {
  var design = copy @current
  if @history.redo(edit design) { save(design) }
  finish_entry()
}

// Once another tab has changed the design, Undo here would erase its work.
pub fn forget_history() {
  @history.clear()
  finish_entry()
}

fn save(design: Design) {
  saves.write(design)
  notice.reset()
}
