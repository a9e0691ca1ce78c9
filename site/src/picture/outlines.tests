import ../rules/fan { Sweep }
import ../rules/game { Game }
import ../rules/helpers { play_turn }

// How many times the loops wind clockwise round a point. A canvas fills wherever that isn't 0.
fn winding(loops: [List<Vector>], point: Vector) -> Int {
  var turns = 0
  for points in loops {
    for i, from in points {
      to = points[(i + 1) % points.size]
      if (from.y <= point.y) == (to.y <= point.y) { continue }
      x = from.x + (to.x - from.x) * (point.y - from.y) / (to.y - from.y)
      if x > point.x {
        turns += if to.y > from.y { 1 } else { -1 }
      }
    }
  }

  turns
}

test "the outlines surround just the cells that have that much aroma" {
  var game = Game(:makola, 1)
  play_turn(edit game, Sweep { angle: 0.2, power: 100 }, Sweep { angle: 3.0, power: 40 })
  aroma = game.air.aromas.near
  for level in [100, 20_000, 500_000] {
    loops = outlines(aroma, level)
    expect not loops.is_empty()
    for cell in 0..cell_count {
      expect winding(loops, cell_center(cell)) == (if aroma.at(cell) >= level { 1 } else { 0 })
    }
  }
}
