import test_tabs { BrowserTab, css, open_tab, wait }
import ./helpers/browsing { link_to, pictures, saved_design }
import ./helpers/designs { unusual_design }

with test_tabs

const notice = "Your saved design couldn't be read, so another valley is shown in its place."

test "a saved design that was cut short gets a notice, until she changes something" {
  set_time_limit(120s)
  tab = open_tab("/")
  first = pictures(tab)
  expect not tab.is_visible(notice)
  tab.click("Lock band 2")
  tab.store(:unsent, "design", tab.stored(:unsent, "design")?.first_bytes(200), is_heard: false)
  tab.reload()
  expect pictures(tab) == first and tab.count(css(".locked")) == 0 and tab.is_visible(notice)
  wait(1m)
  expect tab.is_visible(notice)
  tab.click("Lock band 3")
  expect not tab.is_visible(notice)
  tab.reload()
  expect not tab.is_visible(notice)
}

table Save       | text: Text? {
  missing        | none
  sound          | json.encode(unusual_design())
  cut_short      | json.encode(unusual_design()).first_bytes(200)
  against_a_rule | json.encode(unusual_design()).replace(`"limit":5`, `"limit":1`)
}

fn open_saves(latest: Save, earlier: Save = :missing, address: Str = "/") -> BrowserTab {
  tab = open_tab("/")
  tab.store(:unsent, "design", latest.text)
  tab.store(:local, "design", earlier.text)
  tab.close()
  open_tab(address)
}

test "there's a notice just when her newest save can't be read, until she dismisses it" {
  set_time_limit(120s)
  (latest, older) = (each(Save.all), each(Save.missing, Save.sound, Save.cut_short))
  tab = open_saves(latest, older)
  newest = if latest == :missing { older } else { latest }
  expect tab.is_visible(notice) == (newest is :cut_short | :against_a_rule)
  if not tab.is_visible(notice) { return }

  seed = tab.value("Seed")
  tab.click("Dismiss")
  expect not tab.is_visible(notice) and tab.is_disabled("Undo")
  tab.reload()
  expect not tab.is_visible(notice) and tab.value("Seed") == seed
  expect tab.stored(:unsent, "design") == latest.text

  // A later loss gets a notice of its own, once the tab no longer holds her design.
  tab.click("Lock band 1")
  tab.store(:unsent, "design", "")
  expect not tab.is_visible(notice) and tab.attribute("Lock band 1", "aria-pressed") == "true"
  tab.reload()
  expect tab.is_visible(notice)
}

test "the notice is shown even if she arrives by a link, which takes her design's place" {
  set_time_limit(120s)
  tab = open_saves(:cut_short, address: link_to(unusual_design()))
  expect saved_design(tab) == unusual_design() and tab.is_visible(notice)
  tab.click(each("OK", "Lock band 1", "Undo"))
  expect not tab.is_visible(notice)
  tab.store(:unsent, "design", Save.cut_short.text)
  tab.reload()
  expect tab.is_visible(notice)
}

test "the notice goes from every tab, and even when nothing can be saved" {
  set_time_limit(120s)
  (one, other) = (open_saves(:cut_short), open_tab("/"))
  expect one.is_visible(notice) and other.is_visible(notice)
  is_full = each(false, true)
  one.set_storage_full(is_full)
  one.click(each("OK", "Lock band 17"))
  expect not one.is_visible(notice) and other.is_visible(notice) == is_full
}

test "the notice isn't printed, and outlasts whatever doesn't change the design" {
  tab = open_saves(:cut_short)
  for button in ["Pattern", "Black and white", "Dale", "Recolor", "Copy link"] { tab.click(button) }

  tab.set_printing(true)
  expect not tab.is_visible(notice) and tab.is_visible(css("#chart-1"))
  tab.set_printing(false)
  expect tab.is_visible(notice)
}
