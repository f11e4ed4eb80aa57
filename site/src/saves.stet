// Keeps her design in the browser.
import storage
import ./design { Design }
import ./workbench

pub live first_valley = Design("Eskdale")

// Every save goes here. This area outlasts a crash of the browser.
live slot = storage.slot(
  "design",
  @first_valley,
  from_text: Design.from_json,
  area: :unsent,
  on.outside_change: workbench.forget_history(),
)

// Earlier versions of the page saved here. It's only read, and stands in until her next change.
live retired_slot = storage.slot("design", @first_valley, from_text: Design.from_json)

// This is none until she has a design of her own. One that the browser had no room for counts too.
pub live own_design = @slot.found else @retired_slot.found

// Whether her newest save can't be read.
pub live is_unreadable =
  @slot.found is none and (@slot.is_unreadable or @retired_slot.is_unreadable)

pub fn write(design: Design) { @slot.set(design) }
