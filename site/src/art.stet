// The figures, drawn as they stand. "#" is the motif, and "." is its background.

pub const ewe = """
  ..........##..
  ..##.##..####.
  .########.####
  ###########.##
  ###########...
  ###########...
  .#########....
  ..#.#..#.#....
  ..#.#..#.#....
  """

pub const lamb = """
  .....##.
  .###.###
  ######..
  ######..
  .#..#...
  .#..#...
  """

pub const staring_ewe = """
  ....#####....
  ..#########..
  .##..###..##.
  ####.....####
  #####...#####
  #####...#####
  .#####.#####.
  ..#########..
  ....#...#....
  ....#...#....
  """

pub const fir = """
  ....#....
  ....#....
  ...###...
  ..#####..
  ...###...
  ..#####..
  .#######.
  ..#####..
  .#######.
  #########
  ....#....
  ....#....
  """

pub const spruce = """
  .....#.....
  ....###....
  ...#####...
  ..#..#..#..
  ....###....
  ...#####...
  ..##.#.##..
  .#..###..#.
  ...#####...
  ..##.#.##..
  .##.###.##.
  #..#####..#
  ..##.#.##..
  .##..#..##.
  .....#.....
  """

pub const sapling = """
  ..#..
  .###.
  ..#..
  .###.
  #####
  ..#..
  """

pub const cottage = """
  ........##...
  ...#######...
  ..#########..
  .###########.
  ######.######
  .............
  .###########.
  .#..#...#..#.
  .#..#.#.#..#.
  .####.#.####.
  .####.#.####.
  """

pub const gable = """
  ....#....
  ...###...
  ..#####..
  .###.###.
  #########
  .#######.
  .#..#..#.
  .#..#..#.
  .#######.
  .##...##.
  .##...##.
  """

pub const stag = """
  .......#.#.#.#
  ........##.##.
  .......#.#.#.#
  ........#####.
  .........###..
  .........#####
  .#.......###..
  .##########...
  ..#########...
  ..#########...
  ..###....##...
  ..#.#....#.#..
  .#..#....#.#..
  .#..#....#.#..
  """

pub const hare = """
  ....#.#..
  ....#.#..
  ....#.#..
  ....####.
  .....#.##
  ..######.
  .#####...
  #######..
  .###.##..
  """

pub const tulip = """
  .#.#.#.
  .#####.
  .#####.
  ..###..
  #..#..#
  ##.#.##
  .#####.
  ...#...
  """

pub const daisy = """
  .##.##.
  .#####.
  ..#.#..
  .#####.
  .##.##.
  ...#...
  ##.#.##
  .#####.
  """

pub const trout = """
  .##...####...
  ..##.####.#..
  ...#########.
  ..##.######..
  .##...####...
  """

pub const boat = """
  ......#......
  ......##.....
  ....#.###....
  ...##.####...
  ..###.#####..
  ......#......
  .###########.
  ..#########..
  ...#######...
  """

pub const dove = """
  ...##........
  ...###.......
  ....###..##..
  ....####.###.
  .##..######..
  ..########...
  .##..####....
  """

pub const gull = """
  ..###...###..
  .#####.#####.
  .#...###...#.
  ......#......
  """

pub const cloud = """
  .....###.....
  ....#####....
  .##.######...
  ###########..
  #############
  .#####.#####.
  """

pub const star = """
  ...#...#...
  ...##.##...
  ...##.##...
  ###.#.#.###
  .####.####.
  .....#.....
  .####.####.
  ###.#.#.###
  ...##.##...
  ...##.##...
  ...#...#...
  """

pub const moon = """
  ..####.
  .###...
  ###....
  ###....
  ###....
  ####..#
  .######
  ..####.
  """

pub const twinkle = """
  ..#..
  .###.
  #####
  .###.
  ..#..
  .....
  .....
  """

pub const pebble = """
  .#.
  #.#
  .#.
  """

pub const cross = """
  #.#
  .#.
  #.#
  """
