// A link carries a whole design after its "#", so there's no server to keep it.
import browser
import codec
import json
import router
import widgets/dialog
import widgets/toasts
import ./design { Design }
import ./notice
import ./saves
import ./workbench

const prefix = "valley-"

// A design from a link, which is waiting for a yes or a no.
var offered: Design? = none

pub action copy_link() {
  skip if running

  address = window.location.href
  link = "{address.cut('#').0}#{prefix}{codec.base64(json.encode(workbench.current))}"
  if await Clipboard.write(link) {
    toasts.show("A link to your valley has been copied.", kind: :success)
  } else {
    toasts.show("This browser wouldn't copy the link.", kind: :error)
  }
}

task open_link {
  restart on router.fragment()

  fragment = router.fragment()
  if decode(fragment.strip_prefix(prefix) else return) is some(shared) {
    @offered = if saves.own_design is some(own) and shared != own { shared } else { none }
    if @offered is none { open_unasked(shared) }
  } else {
    toasts.show("That link is damaged, so its valley couldn't be opened.", kind: :error)
  }

  // Otherwise a reload would open the link again, over whatever has been changed since.
  router.replace("./")
}

fn decode(code: Str) -> Design? { Design.from_json(try codec.from_base64(code)?.utf8_lossy()) }

// She may have only just arrived, so this leaves any notice for her to read.
fn open_unasked(shared: Design) {
  had_notice = notice.is_shown
  workbench.change(it => it = copy shared)
  if had_notice { notice.keep_up() }
}

fn accept_offer() {
  shared = @offered.take() else return
  workbench.change(it => it = copy shared)
}

// `dialog.confirm` wouldn't do, since it's declined unseen when a link is pasted into an open tab.
pub view Offer() {
  if @offered is none { return }
  <dialog.AlertDialog aria-label="Open the valley in this link?" on.close={@offered = none}>
    <div class="stack">
      <h2>"Open the valley in this link?"</h2>
      <p>
        "The link's valley replaces yours in every tab. Yours may be gone for good unless you copy a link to it first."
      </p>
      <div class="row">
        <button on.click={@offered = none}>"Keep mine"</button>
        <button on.click={copy_link()}>"Copy a link to mine"</button>
        <button class="primary" on.click={accept_offer()}>"Open it"</button>
      </div>
    </div>
  </dialog.AlertDialog>
}
