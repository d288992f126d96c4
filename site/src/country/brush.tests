import shading { vec2 }
import ../rules/pieces { move_count, plan }
import ../rules/route { Route }

const center = Peg { x: 40, y: 40 }

fn after_a_second(take roads: Network, effect: Effect, frames: Int) -> Network {
  for frame in 0..frames {
    roads.reshape(Brush { at: vec2(40, 40), effect }.sculpt(roads, 1 / F32(frames), frame))
  }

  roads
}

fn plain() -> Network { Network(Land.shaped_by(_ => 100), Peg { x: 1, y: 1 }) }

test "a brush raises a hill or digs a lake, and only within its radius" {
  hill = after_a_second(plain(), :raise, 10).land
  expect hill.height(center) > hill.height(Peg { x: 45, y: 40 }) > 100
  expect hill.height(Peg { x: 53, y: 40 }) == 100
  expect not after_a_second(plain(), :lower, 10).land.is_dry(center)
}

test "smoothing wears a peak down" {
  hill = after_a_second(plain(), :raise, 10)
  expect 100 < after_a_second(hill, :smooth, 10).land.height(center) < hill.land.height(center) - 50
}

test "a fast screen sculpts as much as a slow one" {
  (slow, fast) =
    (after_a_second(plain(), :raise, 10).land, after_a_second(plain(), :raise, 144).land)
  for k, height in slow.heights { expect (height - fast.heights[k]).abs() <= 5 }
}

test "digging eases off beside a spiral's loops, and leaves the ground over them alone" {
  var roads =
    Network(Land.shaped_by(peg => if peg.x > 38 { 900 } else { 100 }), Peg { x: 38, y: 36 })
  start = roads.stations()[0]
  spiral = plan(roads.land, start, move_count - 1) else panic("there's a cliff to climb")
  roads.build(Route { start, pieces: [spiral] })
  dug = after_a_second(roads, :lower, 10).land
  expect dug.height(Peg { x: 40, y: 39 }) == 900 and 880 < dug.height(center) < 900
  expect dug.height(Peg { x: 40, y: 44 }) < 750
}
