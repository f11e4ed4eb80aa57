// These read the charts off the page, square by square, as a knitter would.
import palette
import test_tabs { BrowserTab, css, open_tab }
import ../helpers/browsing {
  column, enter, open_design, open_one_band, open_with_limit, picture_of, turn_band, turned_bands,
}
import ../helpers/designs { unusual_design }
import ../helpers/row_text { lines_of, longest_float, rows_of }
import ../knitting
import ../yarns { hex }

with test_tabs

fn numbers_in(text: Str) -> List<Int> {
  text.bytes
    .map(c => if c.is_digit() { c } else { ' ' })
    .utf8_lossy()
    .split(' ')
    .list()
    .filter_map(word => word.to_int())
}

// A chart's rounds in knitting order, with "#" for the motif's yarn.
fn read_chart(tab: BrowserTab, number: Int) -> List<Text> {
  read_with_rings(tab, number).map(line => line.replace("*", "#").replace("o", "."))
}

// The same, but a square with a ring is "*" in the motif's yarn, and "o" in the background's.
fn read_with_rings(tab: BrowserTab, number: Int) -> List<Text> {
  var rounds = List<Text>()
  for piece in 1..=tab.count(css("#chart-{number} > svg")) {
    for row, line in read_piece(tab, "#chart-{number} > svg:nth-of-type({piece})") {
      if piece == 1 { rounds.push(line) } else { rounds[row] += line }
    }
  }

  rounds
}

fn read_piece(tab: BrowserTab, grid: Str) -> List<Text> {
  size = ["width", "height"].flat_map(
    name => numbers_in(tab.attribute(css("{grid} rect"), name) else "")
  )
  var squares = List.filled(size[1], List.filled(size[0], u8('.')))
  for bar in numbers_in(tab.attribute(css("{grid} .squares"), "d") else "").chunks(5) {
    for x in bar[0]..bar[0] + bar[2] { squares[bar[1]][x] = '#' }
  }

  for shape in (tab.attribute(css("{grid} .accents"), "d") else "").split('M').list()[1..] {
    // A ring is two arcs, and each is a square to the right of the last.
    corner = numbers_in(shape)
    for x in corner[0]..corner[0] + shape.bytes.count(c => c == 'a') / 2 {
      squares[corner[1]][x] = if squares[corner[1]][x] == '#' { '*' } else { 'o' }
    }
  }

  squares.reversed().map(line => line.reversed().utf8_lossy())
}

test "the printed charts go round exactly, and have no long float" {
  (count, limit) = each((96, 7), (97, 4), (110, 5))
  tab = open_tab("/")
  enter(tab, "Stitches around", "{count}")
  tab.type("Longest float", "{limit}")
  tab.click("Pattern")
  for number in 1..=17 {
    rounds = read_chart(tab, number)
    said = numbers_in(tab.texts(css("#chart-{number} .repeat"))[0])
    expect said[0] == rounds[0].size and said[0] * said[1] == count
    expect 1 <= longest_float(rows_of(rounds.map(line => line[..])), 2) <= limit
  }
}

test "a chart shows its motif upright, in the colors of its key" {
  tab = open_one_band(:firs)
  tab.click("Pattern")
  tab.type("Longest float", "12")
  expect read_chart(tab, 1)[..6] == [
    "############", "############", "......#.....", "......#.....", "..#########.", "...#######..",
  ]
  expect tab.texts(css("#chart-1 .yarn")) == ["A Fleece", "C Pine"]
  for color in ["#2d5c46ff", "#444444ff"] {
    expect tab.attribute(css("#chart-1 .squares"), "fill") == color
    expect tab.attribute(css("#chart-1 .yarn:last-child rect"), "fill") == color
    tab.click("Black and white")
  }
}

test "the rounds in words say what the chart shows" {
  tab = open_one_band(:deer)
  tab.click("Pattern")
  tab.click("Rounds in words")
  spelled = tab.texts(css("#chart-1 li")).map(line => {
    runs = line.replace("all", "16")
      .split(',')
      .list()
      .map(run => (if run.ends_with("C") { "#" } else { "." }).repeat(numbers_in(run)[0]))
    runs.join("")
  })

  expect spelled == read_chart(tab, 1)
}

test "rounds are numbered on through the bands, and stitches through the pieces" {
  tab = open_tab("/")
  enter(tab, "Stitches around", "43")
  tab.click("Pattern")
  rounds = tab.texts(css(".chart .grid:last-of-type .round"))
  expect rounds.size > 150 and rounds == List.filled_by(rounds.size, at => "{at + 1}")
  tab.click("Rounds in words")
  expect tab.attribute(css("#chart-2 ol"), "start") == tab.texts(css("#chart-2 .round"))[0]
  expect tab.count(css("#chart-1 .grid")) == 2
  expect tab.texts(css("#chart-1 .stitch")).join(" ") == "1 5 10 15 20 25 30 35 40"
}

// Where each shape in a path begins, within the first 12 columns.
fn corners(tab: BrowserTab, path: Str) -> List<(Int, Int)> {
  drawn = tab.attribute(css(path), "d") else ""
  starts = drawn.split('M').list()[1..].map(shape => numbers_in(shape))
  starts.map(numbers => (numbers[0], numbers[1])).filter(((x, _)) => x < 12)
}

// A fir in 12 stitches has too much sky beside its rows of 1 and 3, and one row that's 9 wide.
test "a chart rings its accents, and shows the same stitches as the pictures in wool" {
  tab = open_one_band(:firs)

  // With 48 stitches, every picture begins at the edge of a repeat.
  enter(tab, "Stitches around", "48")
  in_wool = corners(tab, "#band-1 .motif")
  on_rail = corners(tab, ".preview .end-of-scarf:last-child > g:nth-child(2) path")
  tab.click("Pattern")
  expect corners(tab, "#chart-1 .squares") == in_wool and in_wool == on_rail
  ringed = Set.of(corners(tab, "#chart-1 .accents").map(((_, y)) => y))
  expect ringed == Set.of([2, 3, 4, 6, 11, 12, 13])
}

test "the first round is numbered at the bottom, and the first stitch at the right" {
  tab = open_one_band(:firs)
  tab.click("Pattern")
  expect tab.attribute(css(".round", text: "16"), "y") == "0.72"
  expect tab.attribute(css(".stitch", text: "10"), "x") == "2.5"
  expect tab.has_text(css(".pattern"), "from right to left, and from the bottom up.")
}

test "in black and white, a pale motif stays pale" {
  tab = open_one_band(:sheep)
  tab.type("Color of yarn A", "#000000")
  tab.click("Pattern")
  tab.click("Black and white")
  expect tab.attribute(css(".grid .squares"), "fill") == "#ffffffff"
  expect tab.attribute(css(".grid rect"), "fill") == "#444444ff"
}

// With these counts, a chart has one, two and six pieces.
test "every piece of every chart has its own band's stitches, rings and two colors" {
  set_time_limit(120s)
  var design = unusual_design()
  design.set_stitch_count(each(96, 43, 239))
  tab = open_design(design)
  tab.click("Pattern")
  expect tab.count(css(".chart")) == 5
  for at, band in design.bands {
    (chart, look) = ("#chart-{at + 1}", band.look)
    fabric = knitting.knit(look.motif, look.shape(), design.stitch_count, 5)
    expect read_with_rings(tab, at + 1) == lines_of(fabric.rows)
    expect tab.texts(css(".chart h4"))[at] == "{at + 1}. {look.motif.label}"

    pieces = tab.count(css("{chart} .grid"))
    expect pieces == fabric.width.ceil_div(40)
    expect tab.has_text(css(chart), "across all of these pieces") == (pieces > 1)
    expect tab.count(css("{chart} .grid [fill]")) == 2 * pieces
    for place, (part, letter) in [("rect", look.yarns.background), (".squares", look.yarns.motif)] {
      yarn = design.basket[letter]
      fill = "[fill^='{yarn.color}']"
      expect tab.count(css("{chart} .grid {part}{fill}")) == pieces
      expect tab.count(css("{chart} .yarn:nth-child({place + 1}) {fill}")) == 1
      expect tab.texts(css("{chart} .yarn"))[place] == "{letter.capital()} {yarn.name}"
    }
  }
}

// With 108 and 80 accents, the smaller figure in each can't be made out.
test "at a limit of 5, the first valley's boats and sheep have few accents" {
  tab = open_tab("/")
  tab.type("Longest float", "5")
  tab.click("Pattern")
  for (number, accents) in [(2, 68), (6, 40)] {
    rounds = read_with_rings(tab, number)
    in_repeat = rounds.join("").bytes.count(mark => mark is '*' | 'o')
    expect rounds.size == 13 and in_repeat * 96 / rounds[0].size == accents
  }
}

const black = "#444444ff"
const white = "#ffffffff"

// The colors of a chart's background and motif, which have to be those in its key.
fn colors_of(tab: BrowserTab, number: Int) -> List<Text> {
  parts = [".grid rect", ".squares", ".yarn:first-child rect", ".yarn:last-child rect"]
  fills = parts.filter_map(part => tab.attribute(css("#chart-{number} {part}"), "fill"))
  expect fills[..2] == fills[2..]
  fills[..2]
}

fn says_why(tab: BrowserTab, number: Int) -> Bool {
  tab.has_text(css("#chart-{number}"), "In black and white, as these yarns have low contrast.")
}

test "with B as pale as A, just its charts turn black and white, and no figure changes" {
  set_time_limit(120s)
  tab = open_tab("/")
  tab.click("Pattern")
  stitches = List.filled_by(17, at => read_with_rings(tab, at + 1))
  in_color = List.filled_by(17, at => colors_of(tab, at + 1))
  figures = tab.texts(css(".materials td"))

  tab.type("Color of yarn B", "#efe6d0")
  for number in 1..=17 {
    if [1, 2, 12, 14, 15, 17].has(number) {
      expect colors_of(tab, number).sorted() == [black, white] and says_why(tab, number)
    } else {
      expect colors_of(tab, number) == in_color[number - 1] and not says_why(tab, number)
    }

    expect read_with_rings(tab, number) == stitches[number - 1]
  }

  expect tab.texts(css(".materials td")) == figures
}

test "two yarns of one color are printed as black and white, but keep it in wool" {
  tab = open_tab("/")
  tab.type("Color of yarn B", "#f5eedc")
  expect picture_of(tab, 1)[1..] == [some("#f5eedcff"), some("#f5eedcff")]
  tab.set_printing(true)
  expect tab.texts(css("#chart-1 .yarn")) == ["B Midnight", "A Fleece"]
  expect colors_of(tab, 1) == [white, black] and says_why(tab, 1)
}

// Against white, #a3a3a3 is just clear enough. The red and the green are equally dark.
test "in any colors a chart is clear, and in black and white just if its band is marked" {
  set_time_limit(120s)
  tab = open_one_band(:path)
  background = each("#ffffff", "#000000", "#a8402f")
  tab.type("Color of yarn A", background)
  for motif in ["#ffffff", "#a4a4a4", "#a3a3a3", "#2f7a3a", "#1f3550", "#000000"] {
    tab.type("Color of yarn C", motif)
    is_marked = tab.is_visible("Low contrast")
    tab.click("Pattern")
    shown = colors_of(tab, 1)
    expect palette.contrast(hex(shown[0]), hex(shown[1])) >= 2.5
    expect says_why(tab, 1) == is_marked

    tab.click("Black and white")
    expect shown == if is_marked { colors_of(tab, 1) } else { ["{background}ff", "{motif}ff"] }
    tab.click("Black and white")
    tab.click("Bands")
  }
}

fn all_charts(tab: BrowserTab) -> List<List<Text>> {
  tab.click("Pattern")
  List.filled_by(17, at => read_with_rings(tab, at + 1))
}

fn backwards(rounds: [Text]) -> List<Text> {
  rounds.map(line => line.bytes.reversed().utf8_lossy())
}

test "turning the hares reverses each of their rounds, and changes nothing else" {
  set_time_limit(120s)
  tab = open_with_limit(9)
  (before, sizes) = (all_charts(tab), tab.texts(css(".sizes dd")))
  tab.click("Rounds in words")
  expect tab.texts(css("#chart-3 li"))[28 - 22] == "7 D, 1 C, 1 D, 2 C, 1 D"
  expect column(tab, "Meters") == ["182", "228", "143", "134", "76", "76"]

  turn_band(tab, 3)
  expect turned_bands(tab) == ["3 Hares"]
  expect all_charts(tab) == before[..2] + [backwards(before[2])] + before[3..]
  expect tab.texts(css(".chart h4")).filter(name => name.contains("turned")) == ["3. Hares turned"]
  expect tab.texts(css("#chart-3 .repeat")) == ["12 stitches, 8 times around"]
  expect tab.texts(css("#chart-3 .round")) == List.filled_by(13, at => "{22 + at}")
  words = tab.texts(css("#chart-3 li"))
  expect words[28 - 22] == "1 D, 2 C, 1 D, 1 C, 7 D" and words[25 - 22] == "3 D, 7 C, 2 D"
  expect column(tab, "Meters") == ["182", "228", "143", "134", "76", "76"]
  expect tab.texts(css(".sizes dd")) == sizes
}

// The round and the stitch of each ring on the sheep's chart, which begins with round 50.
fn rings_on_sheep(tab: BrowserTab) -> List<(Int, Int)> {
  tab.click("Pattern")
  var rings = List<(Int, Int)>()
  for row, line in read_with_rings(tab, 6) {
    for at, mark in line.bytes {
      if mark is '*' | 'o' { rings.push((50 + row, at + 1)) }
    }
  }

  rings
}

test "the sheep's rings turn with them, and turning back is a step of Undo" {
  set_time_limit(120s)
  tab = open_with_limit(9)
  before = all_charts(tab)
  tab.click("Rounds in words")
  expect tab.texts(css("#chart-6 li"))[58 - 50] == "4 C, 4 A, 3 C, 7 A, 1 C, 4 A, 1 C"

  turn_band(tab, 6)
  turned = [(55, 10), (56, 8), (57, 10), (60, 16), (60, 23)]
  expect rings_on_sheep(tab) == turned
  expect tab.texts(css("#chart-6 li"))[58 - 50] == "1 C, 4 A, 1 C, 7 A, 3 C, 4 A, 4 C"

  turn_band(tab, 6)
  expect rings_on_sheep(tab) == [(55, 15), (56, 17), (57, 15), (60, 2), (60, 9)]
  expect all_charts(tab) == before
  tab.click("Undo")
  expect rings_on_sheep(tab) == turned
}

test "the pictures in wool and the floats show the turned chart" {
  tab = open_one_band(:hares)

  // With 48 stitches, every picture begins at the edge of a repeat.
  enter(tab, "Stitches around", "48")
  unturned = corners(tab, "#band-1 .motif")
  turn_band(tab, 1)
  in_wool = corners(tab, "#band-1 .motif")
  expect in_wool != unturned
  expect corners(tab, ".preview .end-of-scarf:last-child > g:nth-child(2) path") == in_wool
  tab.click("Floats")
  expect corners(tab, "#floats-1 path[fill='#2d5c46ff']") == in_wool
  tab.click("Pattern")
  expect corners(tab, "#chart-1 .squares") == in_wool
}

test "turned firs keep to her limit, though their exact mirror has a float of 10 at the join" {
  set_time_limit(120s)
  tab = open_with_limit(9)
  before = all_charts(tab)
  expect longest_float(rows_of(backwards(read_chart(tab, 11)).map(line => line[..])), 8) == 10
  turn_band(tab, 11)
  tab.click("Pattern")
  expect longest_float(rows_of(read_chart(tab, 11).map(line => line[..])), 8) == 9
  turn_band(tab, 11)
  expect all_charts(tab) == before
}
