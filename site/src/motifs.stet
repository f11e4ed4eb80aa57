// The motifs of the valley, and how each is drawn to fit a tube.
import ./art
import ./contours { Contour }
import ./figures
import ./fit { Fit, Room }
import ./stitches { Row, Stitch, has_plain_edges }

// The valley's zones, from the bottom up. A border goes between any two.
pub type Zone = river | meadow | pasture | village | forest | uplands | peaks | sky | night | border

// A motif that `is_grounded` rises out of a strip of its own yarn.
pub table Motif | label: Str  | zone: Zone | is_grounded: Bool {
  trout         | "Trout"     | :river     | false
  boats         | "Boats"     | :river     | false
  flowers       | "Flowers"   | :meadow    | true
  hares         | "Hares"     | :meadow    | false
  sheep         | "Sheep"     | :pasture   | false
  cottages      | "Cottages"  | :village   | true
  deer          | "Deer"      | :village   | true
  firs          | "Fir trees" | :forest    | true
  hills         | "Hills"     | :uplands   | true
  mountains     | "Mountains" | :peaks     | true
  birds         | "Birds"     | :sky       | false
  clouds        | "Clouds"    | :sky       | false
  stars         | "Stars"     | :night     | false
  water         | "Water"     | :border    | false
  fence         | "Fence"     | :border    | false
  path          | "Path"      | :border    | false
}

pub type Shape = respaced(List<Text>) | stretched(Contour)

// Each motif can be drawn in a few ways.
pub fn Motif.shapes(self) -> List<Shape> {
  match self {
    :trout => [:respaced([art.trout]), :respaced([art.trout, art.pebble])]
    :boats => [:respaced([art.boat]), :respaced([art.dinghy, art.anchor])]
    :flowers => [:respaced([art.tulip]), :respaced([art.daisy]), :respaced([art.tulip, art.daisy])]
    :hares => [:respaced([art.hare]), :respaced([art.hare, art.tulip])]
    :sheep => [
      :respaced([art.staring_ewe]),
      :respaced([art.ewe]),
      :respaced([art.lamb, art.mother_ewe]),
    ]
    :cottages => [
      :respaced([art.cottage, art.sapling]),
      :respaced([art.gable]),
      :respaced([art.cottage, art.gable]),
    ]
    :deer => [:respaced([art.stag]), :respaced([art.stag, art.sapling])]
    :firs => [
      :respaced([art.fir]),
      :respaced([art.spruce]),
      :respaced([art.fir, art.sapling]),
      :respaced([art.spruce, art.sapling]),
    ]
    :hills => [:stretched(:downs), :stretched(:knolls), :stretched(:furrows)]
    :mountains => [:stretched(:snowcaps), :stretched(:ridges)]
    :birds => [:respaced([art.dove]), :respaced([art.gull])]
    :clouds => [:respaced([art.cloud]), :respaced([art.cloud, art.moon])]
    :stars => [
      :respaced([art.star]),
      :respaced([art.moon, art.twinkle]),
      :respaced([art.star, art.twinkle]),
    ]
    :water => [:stretched(:ripples), :stretched(:swell)]
    :fence => [:stretched(:pickets), :stretched(:stones)]
    :path => [:stretched(:zigzag), :respaced([art.pebble]), :respaced([art.pebble, art.cross])]
  }
}

pub fn Shape.room(self) -> Room {
  match self {
    :respaced(parts) => figures.room(parts)
    :stretched(contour) => contour.room()
  }
}

// Draws one repeat, with plain rounds below and above it.
pub fn Motif.draw(self, shape: Shape, repeat: Fit) -> List<Row> {
  claim has_plain_edges(result)

  copies = repeat.shares().map(width => shape.draw(width))
  open = List.filled(repeat.width, Stitch { is_motif: false })
  ground = List.filled(repeat.width, Stitch { is_motif: @is_grounded })
  margin = if @zone == :border { 1 } else { 2 }
  picture = List.filled_by(copies[0].size, row => copies.flat_map(rows => rows[row]))
  List.filled(margin, ground) + picture + List.filled(margin, open)
}

fn Shape.draw(self, width: Int) -> List<Row> {
  match self {
    :respaced(parts) => figures.draw(parts, width)
    :stretched(contour) => contour.draw(width)
  }
}
