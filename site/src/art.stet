// The figures, drawn as they stand. "#" is the motif, and "." is its background.

pub const ewe = """
  ..........##..
  ..##.##..####.
  .########.####
  ###########.##
  ###########...
  ###########...
  .#########....
  ..#.#..#.#....
  ..#.#..#.#....
  """

// The lamb is nearly as tall as its mother, since open sky beside a figure fills up with accents.
pub const lamb = """
  ...###.
  ...####
  #...##.
  #####..
  #####..
  #####..
  #...#..
  #...#..
  """

pub const mother_ewe = """
  ...###...##..
  ..#####.#####
  .#######.####
  ##########...
  ##########...
  ##########...
  .#########...
  .#.#...#.#...
  .#.#...#.#...
  """

pub const staring_ewe = """
  ....#####....
  ..#########..
  .##..###..##.
  ####.....####
  #####...#####
  #####...#####
  .#####.#####.
  ..#########..
  ....#...#....
  ....#...#....
  """

pub const fir = """
  ....#....
  ....#....
  ...###...
  ..#####..
  ...###...
  ..#####..
  .#######.
  ..#####..
  .#######.
  #########
  ....#....
  ....#....
  """

pub const spruce = """
  .....#.....
  ....###....
  ...#####...
  ..#..#..#..
  ....###....
  ...#####...
  ..##.#.##..
  .#..###..#.
  ...#####...
  ..##.#.##..
  .##.###.##.
  #..#####..#
  ..##.#.##..
  .##..#..##.
  .....#.....
  """

pub const sapling = """
  ..#..
  .###.
  ..#..
  .###.
  #####
  ..#..
  """

pub const cottage = """
  ........##...
  ...#######...
  ..#########..
  .###########.
  ######.######
  .............
  .###########.
  .#..#...#..#.
  .#..#.#.#..#.
  .####.#.####.
  .####.#.####.
  """

pub const gable = """
  ....#....
  ...###...
  ..#####..
  .###.###.
  #########
  .#######.
  .#..#..#.
  .#..#..#.
  .#######.
  .##...##.
  .##...##.
  """

pub const stag = """
  .......#.#.#.#
  ........##.##.
  .......#.#.#.#
  ........#####.
  .........###..
  .........#####
  .#.......###..
  .##########...
  ..#########...
  ..#########...
  ..###....##...
  ..#.#....#.#..
  .#..#....#.#..
  .#..#....#.#..
  """

pub const hare = """
  ....#.#..
  ....#.#..
  ....#.#..
  ....####.
  .....#.##
  ..######.
  .#####...
  #######..
  .###.##..
  """

pub const tulip = """
  .#.#.#.
  .#####.
  .#####.
  ..###..
  #..#..#
  ##.#.##
  .#####.
  ...#...
  """

pub const daisy = """
  .##.##.
  .#####.
  ..#.#..
  .#####.
  .##.##.
  ...#...
  ##.#.##
  .#####.
  """

pub const trout = """
  .##...####...
  ..##.####.#..
  ...#########.
  ..##.######..
  .##...####...
  """

pub const boat = """
  ......#......
  ......##.....
  ....#.###....
  ...##.####...
  ..###.#####..
  ......#......
  .###########.
  ..#########..
  ...#######...
  """

pub const dinghy = """
  .....#.....
  ...#.##....
  ..##.###...
  .###.####..
  ####.#####.
  .....#.....
  ###########
  .#########.
  ..#######..
  """

pub const anchor = """
  ...###...
  ...#.#...
  ...###...
  ....#....
  ..#####..
  ....#....
  ##..#..##
  .##.#.##.
  ..#####..
  """

pub const dove = """
  ...##........
  ...###.......
  ....###..##..
  ....####.###.
  .##..######..
  ..########...
  .##..####....
  """

pub const gull = """
  ..###...###..
  .#####.#####.
  .#...###...#.
  ......#......
  """

pub const cloud = """
  .....###.....
  ....#####....
  .##.######...
  ###########..
  #############
  .#####.#####.
  """

pub const star = """
  ...#...#...
  ...##.##...
  ...##.##...
  ###.#.#.###
  .####.####.
  .....#.....
  .####.####.
  ###.#.#.###
  ...##.##...
  ...##.##...
  ...#...#...
  """

pub const moon = """
  ..####.
  .###...
  ###....
  ###....
  ###....
  ####..#
  .######
  ..####.
  """

pub const twinkle = """
  ..#..
  .###.
  #####
  .###.
  ..#..
  .....
  .....
  """

pub const pebble = """
  .#.
  #.#
  .#.
  """

pub const cross = """
  #.#
  .#.
  #.#
  """
