// Each market's plan, with a character for each tile (see `tile_of` in market.stet). A plan looks
// the same after half a turn, so neither cook has the better pitch.

pub const makola = """
  ##############G##############
  #sss.....................sss#
  #...........................#
  #........sss................#
  #.................ss........#
  #.................ss........#
  #...........................#
  #k.........................k#
  #k.P.......T.....T.......R.k#
  #k.........................k#
  #...........................#
  #........ss.................#
  #........ss.................#
  #................sss........#
  #...........................#
  #sss.....................sss#
  ##############G##############
  """

pub const balogun = """
  ##############G##############
  #ss.......................ss#
  #...........................#
  #...........................#
  #.........sss...sss.........#
  #...........................#
  #...........................#
  #k.........................k#
  #k.P.....ssss...ssss.....R.k#
  #k.........................k#
  #...........................#
  #...........................#
  #.........sss...sss.........#
  #...........................#
  #...........................#
  #ss.......................ss#
  ##############G##############
  """

pub const albert = """
  ###########G#################
  #ss...........#...........ss#
  #.............#.............#
  #...........................#
  #k..........................#
  #k.P...............T........#
  #k..........................#
  #.............#.............#
  #............s#s............#
  #.............#.............#
  #..........................k#
  #........T...............R.k#
  #..........................k#
  #...........................#
  #.............#.............#
  #ss...........#...........ss#
  #################G###########
  """

pub const sandaga = """
  ##############G##############
  #ss.......................ss#
  #...........................#
  #...........................#
  #.........###...###.........#
  #................s#.........#
  #................s#.........#
  #k................#........k#
  #k.P......#.......#......R.k#
  #k........#................k#
  #.........#s................#
  #.........#s................#
  #.........###...###.........#
  #...........................#
  #...........................#
  #ss.......................ss#
  ##############G##############
  """
