// The design that's being worked on. Every change to it goes through `change`.
import json { Json }
import storage
import extra/undo
import widgets/toasts
import ./design { Design }
import ./estimate { estimate_yarns }
import ./names
import ./scarf

pub var history = undo.History<Design>.new()

// The field that made the latest change, if a field did.
var busy_field: Text? = none

// This area outlasts a crash of the browser.
live saved = storage.slot(
  "design",
  Design("Eskdale"),
  from_text: Design.from_json,
  area: :unsent,
  on.outside_change: forget_history(),
)

// Earlier versions of the page saved here. It's only read, and stands in until her next change.
live earlier = storage.slot("design", Design("Eskdale"), from_text: Design.from_json)

live found = @saved.found else @earlier.found
live is_unreadable = @saved.found is none and (@saved.is_unreadable or @earlier.is_unreadable)

// The notice that a design can't be read is `owed` once a link has taken that design's place.
type NoticeState = as_needed | owed | dismissed
NoticeState is Json

live notice_state =
  storage.slot("notice", NoticeState.as_needed, area: :unsent, shows_notice: false)

live has_notice =
  @notice_state.value == :owed or (@notice_state.value == :as_needed and @is_unreadable)

pub live is_saved = @found is not none
pub live current = @found else @saved.value
pub live bands = scarf.knit_bands(@current)

pub live title = if @current.seed.is_blank() {
  "A nameless valley"
} else {
  "{@current.seed.trim()}"
}

// The rounds in one half of the scarf.
pub live rounds = scarf.count_rounds(@bands)
pub live width_mm = @current.gauge().flat_width_mm(@current.stitch_count)
pub live length_mm = @current.gauge().length_mm(@rounds)
pub live estimates = estimate_yarns(@bands, @current.gauge(), @current.basket)

// The changes that a `field` makes in one entry, such as the letters of a word, are undone
// together.
pub fn change(make_change: fn(edit Design), field: Text? = none) {
  var next = copy @current
  make_change(edit next)
  if next == @current { return }

  if field is none or field != @busy_field { @history.record(@current) }
  @busy_field = field
  save(next)
}

// She may have only just arrived, so this leaves any notice for her to read.
pub fn open_unasked(shared: Design) {
  had_notice = @has_notice
  change(it => it = copy shared)
  if had_notice { @notice_state.set(:owed) }
}

fn save(design: Design) {
  @saved.set(design)
  if @notice_state.value != :as_needed { @notice_state.set(:as_needed) }
}

// A toast moves nothing when it goes, which may be in the middle of a click.
task show_notice {
  run while @has_notice

  text = "Your saved design couldn't be read, so another valley is shown in its place."
  _ = await toasts.show_with_button(text, "OK", kind: :warning, duration: 0s)
  @notice_state.set(if @is_unreadable { :dismissed } else { :as_needed })
}

pub fn finish_entry() { @busy_field = none }

pub fn step_back() {
  var design = copy @current
  if @history.undo(edit design) { save(design) }
  finish_entry()
}

pub fn step_forward() {
  var design = copy @current
  if @history.redo(edit design) { save(design) }
  finish_entry()
}

// Once another tab has changed the design, Undo here would erase its work.
fn forget_history() {
  @history.clear()
  finish_entry()
}

pub fn new_valley() {
  seeds = names.other_than(@current.seed)
  change(it => it.reseed(seeds[Random.below(seeds.size)]))
}
