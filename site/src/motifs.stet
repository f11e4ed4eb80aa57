// The motifs of the valley, and how each is drawn to fit a tube.
import ./art
import ./contours { Contour }
import ./figures
import ./fit { Fit, Room }
import ./stitches { Row, Stitch, has_plain_edges }

// The valley's zones, from the bottom up. A border goes between any two.
pub type Zone = river | meadow | pasture | village | forest | uplands | peaks | sky | night | border

// A motif that `is_grounded` rises out of a strip of its own yarn.
pub table Motif | label: Str  | zone: Zone | is_grounded: Bool {
  trout         | "Trout"     | :river     | false
  boats         | "Boats"     | :river     | false
  flowers       | "Flowers"   | :meadow    | true
  hares         | "Hares"     | :meadow    | false
  sheep         | "Sheep"     | :pasture   | false
  cottages      | "Cottages"  | :village   | true
  deer          | "Deer"      | :village   | true
  firs          | "Fir trees" | :forest    | true
  hills         | "Hills"     | :uplands   | true
  mountains     | "Mountains" | :peaks     | true
  birds         | "Birds"     | :sky       | false
  clouds        | "Clouds"    | :sky       | false
  stars         | "Stars"     | :night     | false
  water         | "Water"     | :border    | false
  fence         | "Fence"     | :border    | false
  path          | "Path"      | :border    | false
}

pub fn Motif.is_border(self) -> Bool { @zone == :border }

pub type Shape = respaced(List<Text>) | stretched(Contour)

// One way to draw a motif.
pub data Style { label: Text, shape: Shape }

// A design knows a style by its place in this list, so a new one has to go at the end.
pub fn Motif.styles(self) -> List<Style> {
  match self {
    :trout => [
      respaced("Trout", [art.trout]),
      respaced("Trout and bubble", [art.trout, art.pebble]),
    ]
    :boats => [
      respaced("Sailboat", [art.boat]),
      respaced("Boat and anchor", [art.dinghy, art.anchor]),
    ]
    :flowers => [
      respaced("Tulip", [art.tulip]),
      respaced("Daisy", [art.daisy]),
      respaced("Tulip and daisy", [art.tulip, art.daisy]),
    ]
    :hares => [respaced("Hare", [art.hare]), respaced("Hare and tulip", [art.hare, art.tulip])]
    :sheep => [
      respaced("Ewe from the front", [art.staring_ewe]),
      respaced("Ewe from the side", [art.ewe]),
      respaced("Ewe and lamb", [art.lamb, art.mother_ewe]),
    ]
    :cottages => [
      respaced("Cottage and sapling", [art.cottage, art.sapling]),
      respaced("Gable end", [art.gable]),
      respaced("Cottage and gable end", [art.cottage, art.gable]),
    ]
    :deer => [respaced("Stag", [art.stag]), respaced("Stag and sapling", [art.stag, art.sapling])]
    :firs => [
      respaced("Fir", [art.fir]),
      respaced("Spruce", [art.spruce]),
      respaced("Fir and sapling", [art.fir, art.sapling]),
      respaced("Spruce and sapling", [art.spruce, art.sapling]),
    ]
    :hills => [
      stretched("Rolling downs", :downs), stretched("Round knolls", :knolls),
      stretched("Furrows", :furrows),
    ]
    :mountains => [stretched("Snowcaps", :snowcaps), stretched("Shaded ridges", :ridges)]
    :birds => [respaced("Dove", [art.dove]), respaced("Gull", [art.gull])]
    :clouds => [respaced("Cloud", [art.cloud]), respaced("Cloud and moon", [art.cloud, art.moon])]
    :stars => [
      respaced("Eight-pointed star", [art.star]),
      respaced("Moon and star", [art.moon, art.twinkle]),
      respaced("Large and small stars", [art.star, art.twinkle]),
    ]
    :water => [stretched("Ripples", :ripples), stretched("Waves", :swell)]
    :fence => [stretched("Pickets", :pickets), stretched("Stone wall", :stones)]
    :path => [
      stretched("Zigzag", :zigzag),
      respaced("Pebbles", [art.pebble]),
      respaced("Pebbles and crosses", [art.pebble, art.cross]),
    ]
  }
}

fn respaced(label: Str, parts: List<Text>) -> Style { Style { label, shape: :respaced(parts) } }

fn stretched(label: Str, contour: Contour) -> Style { Style { label, shape: :stretched(contour) } }

pub fn Motif.shapes(self) -> List<Shape> { @styles().map(style => style.shape) }

pub fn Shape.room(self) -> Room {
  match self {
    :respaced(parts) => figures.room(parts)
    :stretched(contour) => contour.room()
  }
}

// A band is this tall at any stitch count.
pub fn Motif.rounds(self, shape: Shape) -> Int { shape.height() + 2 * @margin() }

fn Shape.height(self) -> Int {
  match self {
    :respaced(parts) => figures.height(parts)
    :stretched(contour) => contour.height
  }
}

fn Motif.margin(self) -> Int {
  if @is_border() { 1 } else { 2 }
}

// Draws one repeat, with plain rounds below and above it.
pub fn Motif.draw(self, shape: Shape, repeat: Fit) -> List<Row> {
  claim has_plain_edges(result) and result.size == @rounds(shape)

  copies = repeat.shares().map(width => shape.draw(width))
  open = List.filled(repeat.width, Stitch { is_motif: false })
  ground = List.filled(repeat.width, Stitch { is_motif: @is_grounded })
  picture = List.filled_by(copies[0].size, row => copies.flat_map(rows => rows[row]))
  List.filled(@margin(), ground) + picture + List.filled(@margin(), open)
}

fn Shape.draw(self, width: Int) -> List<Row> {
  claim result.size == @height()

  match self {
    :respaced(parts) => figures.draw(parts, width)
    :stretched(contour) => contour.draw(width)
  }
}
