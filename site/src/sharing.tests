import test_tabs { BrowserTab, TabStorageArea, css, open_tab }
import ./reading { open_design, pictures, saved_design, unusual_design }

with test_tabs

fn link_from(tab: BrowserTab, button: Str = "Copy link") -> Text {
  tab.click(button)
  link = tab.copied() else panic("nothing was copied")
  expect link.starts_with("http")
  "/#{link.cut('#').1 else ""}"
}

test "a link gives a friend the same scarf, and a reload doesn't open it again" {
  set_time_limit(120s)
  tab = open_tab("/")
  tab.type("Seed", "Þórsmörk #1")
  tab.click("Heather")
  tab.click("Another motif for band 17")
  friend = open_tab(link_from(tab), browser: "friend")
  expect pictures(friend) == pictures(tab) and friend.value("Seed") == "Þórsmörk #1"
  friend.type("Seed", "Mine")
  friend.reload()
  expect friend.value("Seed") == "Mine" and not friend.is_visible("Keep mine")
}

test "a link asks before it replaces someone's own work" {
  (answer, seed) = each(("Keep mine", "Mine"), ("Open it", "Eskdale"))
  tab = open_tab("/")
  link = link_from(tab)
  tab.type("Seed", "Mine")
  tab.visit(link)
  tab.click(answer)
  expect tab.value("Seed") == seed
}

test "the question warns that hers will be gone, and gives her a link that brings it back" {
  set_time_limit(120s)
  other = link_from(open_tab("/", browser: "friend"))
  tab = open_design(each(Design("Eskdale"), unusual_design()))
  tab.type("Seed", "Mine")
  own = saved_design(tab)
  tab.visit(other)
  expect tab.has_text(css("dialog"), "gone for good once this page is closed or reloaded")
  link = link_from(tab, button: "Copy a link to mine")
  expect tab.is_visible("A link to your valley has been copied.") and saved_design(tab) == own
  tab.click("Open it")
  tab.reload()
  expect saved_design(tab) == Design("Eskdale")
  tab.visit(link)
  tab.click("Open it")
  expect tab.value("Seed") == "Mine" and saved_design(tab) == own
}

test "a link that was cut short says so" {
  tab = open_tab("/")
  tab.visit(link_from(tab).first_bytes(200))
  expect tab.is_visible("That link is damaged, so its valley couldn't be opened.")
}

test "a link carries all of the design, whether or not it has to ask" {
  set_time_limit(120s)
  link = link_from(open_design(unusual_design()))
  friend = open_tab(link, browser: "friend")
  expect saved_design(friend) == unusual_design()

  busy = open_tab("/", browser: "busy")
  busy.click("Lock band 2")
  own = saved_design(busy)
  busy.visit(link)
  busy.click("Keep mine")
  expect saved_design(busy) == own
  busy.visit(link)
  busy.click("Open it")
  expect saved_design(busy) == unusual_design()
  busy.click("Undo")
  expect saved_design(busy) == own
}

test "a link asks before it replaces work that couldn't be saved" {
  tab = open_tab("/")
  link = link_from(tab)
  tab.set_storage_full(true)
  tab.type("Seed", "Mine")
  tab.visit(link)
  expect tab.value("Seed") == "Mine" and tab.is_visible("Keep mine")
}

test "a design that an earlier version saved is still hers, and a link asks before replacing it" {
  tab = open_tab("/")
  link = link_from(tab)
  tab.store(:local, "design", json.encode(unusual_design()))
  tab.reload()
  tab.visit(link)
  expect tab.value("Seed") == "Wasdale"
  tab.click("Open it")
  expect tab.value("Seed") == "Eskdale"
  tab.click("Undo")
  expect saved_design(tab) == unusual_design()
}

test "a link whose design breaks a rule is refused" {
  (good, bad) = each(
    (`"limit":5`, `"limit":3`),
    (`"limit":5`, `"limit":13`),
    (`"stitch_count":43`, `"stitch_count":31`),
    (`"stitch_count":43`, `"stitch_count":241`),
    (`"stitches":"18.5"`, `"stitches":"18.3"`),
    (`"rounds":"21"`, `"rounds":"0"`),
    (`"ball_meters":90`, `"ball_meters":0`),
    (`"amount":12`, `"amount":-1`),
    (`"length_cm":70`, `"length_cm":251`),
    (`"id":13`, `"id":12`),
    (`"motif":"a","background":"b"`, `"motif":"a","background":"a"`),
    (`"motif":"a","background":"b"`, `"motif":"a","background":"h"`),
  )
  text = json.encode(unusual_design())
  expect decode(codec.base64(text)) == unusual_design()
  expect decode(codec.base64(text.replace(good, bad))) is none
}

test "a link to the first valley with a transparent yarn opens as the first valley" {
  set_time_limit(120s)
  text = json.encode(Design("Eskdale"))
  edited = text.replace(`"#f5eedc"`, `"#f5eedc00"`)
  expect edited != text
  (tab, plain) = (open_tab("/#{prefix}{codec.base64(edited)}"), open_tab("/", browser: "plain"))
  expect tab.value("Color of yarn A") == "#f5eedc" and pictures(tab) == pictures(plain)

  for either in [tab, plain] { either.click("Pattern") }

  fleece = css(".chart [fill='#f5eedcff']")
  expect tab.count(fleece) == plain.count(fleece) == 14
  expect tab.texts(css(".chart")) == plain.texts(css(".chart"))
}

test "every yarn is opaque, however the design arrives and however its color is written" {
  set_time_limit(120s)
  design = unusual_design()
  var text = json.encode(design)
  for letter, yarn in design.basket {
    (color, at) = (yarn.color, Int(letter))
    text = text.replace(
      "{color}",
      if at % 2 == 0 {
        "{color.with_alpha(u8(63 * at))}"
      } else {
        "rgb({color.red()} {color.green()} {color.blue()} / {33 * at}%)"
      },
    )
  }

  tab = open_tab("/")
  if each(none, some(TabStorageArea.unsent), some(TabStorageArea.local)) is some(area) {
    tab.store(area, "design", text)
    if each(true, false) { tab.reload() }
  } else {
    tab.visit("/#{prefix}{codec.base64(text)}")
  }

  expect tab.count(css(".band [fill^='#'][fill$='ff']")) == 2 * design.bands.size
  expect link_from(tab) == "/#{prefix}{codec.base64(json.encode(design))}"
}
