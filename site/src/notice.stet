// Tells her that her saved design can't be read, until she dismisses that or changes the design.
import json { Json }
import storage
import widgets/toasts
import ./saves

// The notice is `owed` once a link has taken the unreadable design's place.
type NoticeState = as_needed | owed | dismissed
NoticeState is Json

live state = storage.slot("notice", NoticeState.as_needed, area: :unsent, shows_notice: false)

pub live is_shown = @state.value == :owed or (@state.value == :as_needed and saves.is_unreadable)

// A toast moves nothing when it goes, which may be in the middle of a click.
task show {
  run while @is_shown

  text = "Your saved design couldn't be read, so another valley is shown in its place."
  _ = await toasts.show_with_button(text, "OK", kind: :warning, duration: 0s)
  @state.set(if saves.is_unreadable { :dismissed } else { :as_needed })
}

// Keeps the notice up, though the unreadable design has gone.
pub fn keep_up() { @state.set(:owed) }

// A new save ends this notice, and a later loss gets one of its own.
pub fn reset() {
  if @state.value != :as_needed { @state.set(:as_needed) }
}
