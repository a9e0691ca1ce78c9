import math { tau }
import ./crowd { serving_reach }

fn from_the_other_end(tile: Tile) -> Tile {
  match tile {
    :pot(:near) => :pot(:far)
    :pot(:far) => :pot(:near)
    else => tile
  }
}

test "every plan is the same from both ends" {
  market = each(Market.all)
  expect market.plan.lines().map(line => line.size) == List.filled(tiles_down, tiles_across)
  for row in 0..tiles_down {
    for column in 0..tiles_across {
      opposite = market.tile(tiles_across - 1 - column, tiles_down - 1 - row)
      expect market.tile(column, row) == from_the_other_end(opposite)
    }
  }
}

test "every market has two gates, and a pot at each end" {
  market = each(Market.all)
  expect market.places_of(:gate).size == 2 and market.places_of(:pot(:near)).size == 1
  expect market.pot(:near).x < 15.0 and market.pot(:far).x > 72.0
}

test "no cook can hand a plate through a wall" {
  market = each(Market.all)
  floor = market.floor()
  for step in 0..32 {
    angle = tau * F64(step) / 32.0
    expect floor.clearance(market.pot(:near), angle, serving_reach) == serving_reach
  }
}

test "only bare ground and the pots are open to the air" {
  market = each(Market.all)
  floor = market.floor()
  lines = market.plan.lines()
  for y in 0..51 {
    for x in 0..87 {
      expect floor.is_open(y * 87 + x) == (lines[y / 3][x / 3] is '.' | 'N' | 'F')
    }
  }
}
