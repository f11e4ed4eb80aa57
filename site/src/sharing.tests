import test_tabs { BrowserTab, open_tab }
import ./reading { pictures }

with test_tabs

fn link_from(tab: BrowserTab) -> Text {
  tab.click("Copy link")
  link = tab.copied() else panic("nothing was copied")
  expect link.starts_with("http")
  "/#{link.cut('#').1 else ""}"
}

test "a link gives a friend the same scarf, and a reload doesn't open it again" {
  set_time_limit(120s)
  tab = open_tab("/")
  tab.type("Seed", "Þórsmörk #1")
  tab.click("Heather")
  tab.click("Another motif for band 17")
  friend = open_tab(link_from(tab), browser: "friend")
  expect pictures(friend) == pictures(tab) and friend.value("Seed") == "Þórsmörk #1"
  friend.type("Seed", "Mine")
  friend.reload()
  expect friend.value("Seed") == "Mine" and not friend.is_visible("Keep mine")
}

test "a link asks before it replaces someone's own work" {
  (answer, seed) = each(("Keep mine", "Mine"), ("Open it", "Eskdale"))
  tab = open_tab("/")
  link = link_from(tab)
  tab.type("Seed", "Mine")
  tab.visit(link)
  tab.click(answer)
  expect tab.value("Seed") == seed
}

test "a link that was cut short says so" {
  tab = open_tab("/")
  tab.visit(link_from(tab).first_bytes(200))
  expect tab.is_visible("That link is damaged, so its valley couldn't be opened.")
}
