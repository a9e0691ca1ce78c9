// Each market's plan, with a character for each tile (see `tile_of` in market.stet). A plan looks
// the same after half a turn, so neither cook has the better pitch.

pub const makola = """
  ##############G##############
  #sss.....................sss#
  #...........................#
  #........sss................#
  #.................ss........#
  #.................ss........#
  #...........................#
  #k.........................k#
  #k.N.......T.....T.......F.k#
  #k.........................k#
  #...........................#
  #........ss.................#
  #........ss.................#
  #................sss........#
  #...........................#
  #sss.....................sss#
  ##############G##############
  """

pub const balogun = """
  ##############G##############
  #ss.......................ss#
  #...........................#
  #...........................#
  #.........sss...sss.........#
  #...........................#
  #...........................#
  #k.........................k#
  #k.N.....ssss...ssss.....F.k#
  #k.........................k#
  #...........................#
  #...........................#
  #.........sss...sss.........#
  #...........................#
  #...........................#
  #ss.......................ss#
  ##############G##############
  """

pub const albert = """
  ###########G#################
  #ss...........#...........ss#
  #.............#.............#
  #...........................#
  #k..........................#
  #k.N...............T........#
  #k..........................#
  #.............#.............#
  #............s#s............#
  #.............#.............#
  #..........................k#
  #........T...............F.k#
  #..........................k#
  #...........................#
  #.............#.............#
  #ss...........#...........ss#
  #################G###########
  """

pub const sandaga = """
  ##############G##############
  #ss.......................ss#
  #...........................#
  #...........................#
  #.........###...###.........#
  #................s#.........#
  #................s#.........#
  #k................#........k#
  #k.N......#.......#......F.k#
  #k........#................k#
  #.........#s................#
  #.........#s................#
  #.........###...###.........#
  #...........................#
  #...........................#
  #ss.......................ss#
  ##############G##############
  """
