import fnv
import test_tabs { BrowserTab, TabStorageArea, css, open_tab }
import ./helpers/browsing {
  column, enter, link_from, motif_names, open_design, open_with_limit, pictures, saved_design,
  turn_band, turned_bands,
}
import ./helpers/designs { unusual_design }

with test_tabs

test "a link gives a friend the same scarf, and a reload doesn't open it again" {
  set_time_limit(120s)
  tab = open_tab("/")
  tab.type("Seed", "Þórsmörk #1")
  tab.click("Heather")
  tab.click("Another motif for band 17")
  friend = open_tab(link_from(tab), browser: "friend")
  expect pictures(friend) == pictures(tab) and friend.value("Seed") == "Þórsmörk #1"
  friend.type("Seed", "Mine")
  friend.reload()
  expect friend.value("Seed") == "Mine" and not friend.is_visible("Keep mine")
}

test "a valley with no seed is nameless, and its own link opens with no question and no step" {
  set_time_limit(120s)
  tab = open_tab("/")
  tab.type("Seed", "")
  expect motif_names(tab)[..4] == ["Water", "Flowers", "Hares", "Fence"]
  tab.click("Pattern")
  expect tab.texts(css(".cover h2")) == ["A nameless valley"]
  tab.visit(link_from(tab))
  expect tab.value("Seed") == "" and not tab.is_visible("Keep mine")
  tab.click("Undo")
  expect tab.value("Seed") == "Eskdale" and tab.is_disabled("Undo")
}

test "a link asks before it replaces someone's own work" {
  (answer, seed) = each(("Keep mine", "Mine"), ("Open it", "Eskdale"))
  tab = open_tab("/")
  link = link_from(tab)
  tab.type("Seed", "Mine")
  tab.visit(link)
  tab.click(answer)
  expect tab.value("Seed") == seed
}

test "the question warns that hers may be gone, and gives her a link that brings it back" {
  set_time_limit(120s)
  other = link_from(open_tab("/", browser: "friend"))
  tab = open_design(each(Design("Eskdale"), unusual_design()))
  tab.type("Seed", "Mine")
  own = saved_design(tab)
  tab.visit(other)
  expect tab.has_text(css("dialog"), "gone for good unless you copy a link to it first")
  link = link_from(tab, button: "Copy a link to mine")
  expect tab.is_visible("A link to your valley has been copied.") and saved_design(tab) == own
  tab.click("Open it")
  tab.reload()
  expect saved_design(tab) == Design("Eskdale")
  tab.visit(link)
  tab.click("Open it")
  expect tab.value("Seed") == "Mine" and saved_design(tab) == own
}

// She has made Wasdale in the first tab, and the second asks about a link to Eskdale.
fn open_question() -> (BrowserTab, BrowserTab) {
  first = open_tab("/")
  link = link_from(first)
  first.type("Seed", "Wasdale")
  (first, open_tab(link))
}

test "the question promises no more than she gets, whichever tab she goes on in" {
  set_time_limit(120s)
  (first, second) = open_question()
  expect second.texts(css("dialog p")) == [
    "The link's valley replaces yours in every tab. Yours may be gone for good unless you copy a link to it first.",
  ]
  expect second.texts(css("dialog button")) == ["Keep mine", "Copy a link to mine", "Open it"]
  second.click("Open it")
  expect [first, second].all(tab => tab.value("Seed") == "Eskdale")
  if each(true, false) {
    second.click("Undo")
    expect [first, second].all(tab => tab.value("Seed") == "Wasdale")
  } else {
    first.click("Lock band 1")
    first.click("Undo")
    expect [first, second].all(tab => tab.value("Seed") == "Eskdale" and tab.is_disabled("Undo"))
  }
}

test "the browser's Print gives her own pattern while the question is open, and leaves it open" {
  set_time_limit(120s)
  (_, tab) = open_question()
  tab.set_printing(true)
  expect not tab.is_visible(css("dialog")) and tab.texts(css(".cover h2")) == ["Wasdale"]
  expect tab.texts(css(".chart")).size == 17
  tab.set_printing(false)
  tab.click("Open it")
  expect tab.value("Seed") == "Eskdale"
}

test "a link that was cut short says so" {
  tab = open_tab("/")
  tab.visit(link_from(tab).first_bytes(200))
  expect tab.is_visible("That link is damaged, so its valley couldn't be opened.")
}

test "a link carries all of the design, whether or not it has to ask" {
  set_time_limit(120s)
  link = link_from(open_design(unusual_design()))
  friend = open_tab(link, browser: "friend")
  expect saved_design(friend) == unusual_design()

  busy = open_tab("/", browser: "busy")
  busy.click("Lock band 2")
  own = saved_design(busy)
  busy.visit(link)
  busy.click("Keep mine")
  expect saved_design(busy) == own
  busy.visit(link)
  busy.click("Open it")
  expect saved_design(busy) == unusual_design()
  busy.click("Undo")
  expect saved_design(busy) == own
}

test "a link asks before it replaces work that couldn't be saved" {
  tab = open_tab("/")
  link = link_from(tab)
  tab.set_storage_full(true)
  tab.type("Seed", "Mine")
  tab.visit(link)
  expect tab.value("Seed") == "Mine" and tab.is_visible("Keep mine")
}

test "a design that an earlier version saved is still hers, and a link asks before replacing it" {
  tab = open_tab("/")
  link = link_from(tab)
  tab.store(:local, "design", json.encode(unusual_design()))
  tab.reload()
  tab.visit(link)
  expect tab.value("Seed") == "Wasdale"
  tab.click("Open it")
  expect tab.value("Seed") == "Eskdale"
  tab.click("Undo")
  expect saved_design(tab) == unusual_design()
}

test "a link whose design breaks a rule is refused" {
  (good, bad) = each(
    (`"limit":5`, `"limit":3`),
    (`"limit":5`, `"limit":13`),
    (`"stitch_count":43`, `"stitch_count":31`),
    (`"stitch_count":43`, `"stitch_count":241`),
    (`"stitches":"18.5"`, `"stitches":"18.3"`),
    (`"rounds":"21"`, `"rounds":"0"`),
    (`"ball_meters":90`, `"ball_meters":0`),
    (`"amount":12`, `"amount":-1`),
    (`"length_cm":70`, `"length_cm":251`),
    (`"id":13`, `"id":12`),
    (`"motif":"a","background":"b"`, `"motif":"a","background":"a"`),
    (`"motif":"a","background":"b"`, `"motif":"a","background":"h"`),
  )
  text = json.encode(unusual_design())
  expect decode(codec.base64(text)) == unusual_design()
  expect decode(codec.base64(text.replace(good, bad))) is none
}

test "a link to the first valley with a transparent yarn opens as the first valley" {
  set_time_limit(120s)
  text = json.encode(Design("Eskdale"))
  edited = text.replace(`"#f5eedc"`, `"#f5eedc00"`)
  expect edited != text
  (tab, plain) = (open_tab("/#{prefix}{codec.base64(edited)}"), open_tab("/", browser: "plain"))
  expect tab.value("Color of yarn A") == "#f5eedc" and pictures(tab) == pictures(plain)

  for either in [tab, plain] { either.click("Pattern") }

  fleece = css(".chart [fill='#f5eedcff']")
  expect tab.count(fleece) == plain.count(fleece) == 14
  expect tab.texts(css(".chart")) == plain.texts(css(".chart"))
}

test "every yarn is opaque, however the design arrives and however its color is written" {
  set_time_limit(120s)
  design = unusual_design()
  var text = json.encode(design)
  for letter, yarn in design.basket {
    (color, at) = (yarn.color, Int(letter))
    text = text.replace(
      "{color}",
      if at % 2 == 0 {
        "{color.with_alpha(u8(63 * at))}"
      } else {
        "rgb({color.red()} {color.green()} {color.blue()} / {33 * at}%)"
      },
    )
  }

  tab = open_tab("/")
  if each(none, some(TabStorageArea.unsent), some(TabStorageArea.local)) is some(area) {
    tab.store(area, "design", text)
    if each(true, false) { tab.reload() }
  } else {
    tab.visit("/#{prefix}{codec.base64(text)}")
  }

  expect tab.count(css(".band [fill^='#'][fill$='ff']")) == 2 * design.bands.size
  expect link_from(tab) == "/#{prefix}{codec.base64(json.encode(design))}"
}

const own_fields = [
  "Stitches to 10 cm", "Rounds to 10 cm", "Meters in a ball", "Length in cm",
  "Meters you have of yarn A", "Meters you have of yarn C",
]

fn unfold(tab: BrowserTab) {
  for title in ["Your swatch", "Your length", "Yarn you have"] { tab.click(title) }
}

test "her figures outlast a new basket but for the yarns that it replaces, a reload and a link" {
  set_time_limit(120s)
  tab = open_tab("/")
  unfold(tab)
  for at, text in ["22.5", "28", "100", "180", "200", "50"] { enter(tab, own_fields[at], text) }

  tab.type("Name of yarn A", "Shetland")
  tab.click("Lock band 1")
  tab.click("Nordic")
  link = link_from(tab)
  tab.reload()
  for either in [tab, open_tab(link, browser: "friend")] {
    expect own_fields.map(field => either.value(field)) == ["22.5", "28", "100", "180", "200", ""]
    expect either.value("Name of yarn A") == "Shetland"
      and either.value("Name of yarn C") == "Fjord"
    expect either.count(css(".band")) == 17
  }
}

test "turned bands outlast a reload, and a link carries them" {
  set_time_limit(120s)
  tab = open_with_limit(9)
  for number in [3, 6] { turn_band(tab, number) }

  (link, before) = (link_from(tab), pictures(tab))
  tab.reload()
  for either in [tab, open_tab(link, browser: "friend")] {
    expect turned_bands(either) == ["3 Hares", "6 Sheep"] and pictures(either) == before
  }
}

// The first valley, as the page wrote it before it had her swatch, her amounts or her length.
const before_her_figures = [
  `{"stitch_count":96,"limit":7,"weight":"dk","seed":"Eskdale","basket":[`,
  `["a",{"name":"Fleece","color":"#f5eedc"}],["b",{"name":"Midnight","color":"#1f3550"}],`,
  `["c",{"name":"Pine","color":"#2d5c46"}],["d",{"name":"Sky","color":"#a9cbd6"}],`,
  `["e",{"name":"Gorse","color":"#e3b448"}],["f",{"name":"Rowan","color":"#a8402f"}]],`,
  `"bands":[`,
  `{"id":0,"look":{"motif":"water","way":0,"yarns":{"motif":"a","background":"b"}},"is_locked":false},`,
  `{"id":1,"look":{"motif":"boats","way":1,"yarns":{"motif":"a","background":"b"}},"is_locked":false},`,
  `{"id":2,"look":{"motif":"hares","way":0,"yarns":{"motif":"c","background":"d"}},"is_locked":false},`,
  `{"id":3,"look":{"motif":"path","way":0,"yarns":{"motif":"f","background":"e"}},"is_locked":false},`,
  `{"id":4,"look":{"motif":"hills","way":1,"yarns":{"motif":"c","background":"a"}},"is_locked":false},`,
  `{"id":5,"look":{"motif":"sheep","way":2,"yarns":{"motif":"a","background":"c"}},"is_locked":false},`,
  `{"id":6,"look":{"motif":"path","way":1,"yarns":{"motif":"f","background":"e"}},"is_locked":false},`,
  `{"id":7,"look":{"motif":"hills","way":2,"yarns":{"motif":"c","background":"d"}},"is_locked":false},`,
  `{"id":8,"look":{"motif":"cottages","way":1,"yarns":{"motif":"f","background":"a"}},"is_locked":false},`,
  `{"id":9,"look":{"motif":"fence","way":1,"yarns":{"motif":"d","background":"f"}},"is_locked":false},`,
  `{"id":10,"look":{"motif":"firs","way":1,"yarns":{"motif":"c","background":"a"}},"is_locked":false},`,
  `{"id":11,"look":{"motif":"firs","way":2,"yarns":{"motif":"b","background":"d"}},"is_locked":false},`,
  `{"id":12,"look":{"motif":"path","way":2,"yarns":{"motif":"e","background":"f"}},"is_locked":false},`,
  `{"id":13,"look":{"motif":"mountains","way":0,"yarns":{"motif":"b","background":"a"}},"is_locked":false},`,
  `{"id":14,"look":{"motif":"clouds","way":0,"yarns":{"motif":"d","background":"b"}},"is_locked":false},`,
  `{"id":15,"look":{"motif":"path","way":0,"yarns":{"motif":"f","background":"e"}},"is_locked":false},`,
  `{"id":16,"look":{"motif":"stars","way":0,"yarns":{"motif":"e","background":"b"}},"is_locked":false}]}`,
].join("")

// The same, as the page wrote it just before bands could be turned.
const before_turning = before_her_figures.replace(`"seed"`, `"own_gauge":{},"seed"`)

test "a design is written with the names that it has always had" {
  expect json.encode(Design("Eskdale"))
    == before_turning.replace(`"is_locked":false`, `"is_locked":false,"is_turned":false`)
}

fn hash_charts(tab: BrowserTab) -> u32 {
  charts = List.filled_by(
    17,
    at => [".squares", ".accents"]
      .filter_map(part => tab.attribute(css("#chart-{at + 1} {part}"), "d"))
      .join(" "),
  )
  fnv.hash_32(charts.join("\n"))
}

// The figures and the hash come from those versions of the page.
test "an older link or save opens as it was, with her figures blank and no band turned" {
  set_time_limit(120s)
  (text, is_link) = (each(before_her_figures, before_turning), each(true, false))
  tab = open_tab(if is_link { "/#{prefix}{codec.base64(text)}" } else { "/" })
  if not is_link {
    tab.store(:unsent, "design", text.replace("Fleece", "Wool"))
    tab.reload()
  }

  expect decode(codec.base64(text)) == Design("Eskdale")
  expect tab.value("Name of yarn A") == (if is_link { "Fleece" } else { "Wool" })
  expect turned_bands(tab).is_empty()
  unfold(tab)
  tab.click("Pattern")
  expect own_fields.all(field => tab.value(field) == "")
  expect column(tab, "Meters") == ["182", "228", "145", "132", "76", "76"]
  expect tab.texts(css(".sizes dd"))[..2] == ["146 cm (58 in)", "20 cm (8 in)"]
  expect hash_charts(tab) == 3666585081
}
