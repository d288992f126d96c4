import shading { vec2 }
import ../rules/county { County }
import ../rules/grid { Peg }
import ../rules/islands { island, town }
import ./sheet { Sheet }

test "a cart goes to town loaded, is hidden in the tunnel, rests, and comes back empty" {
  var map = Sheet(County(island(20, 4, peg => if 5 <= peg.x <= 9 { 900 } else { 50 }), town, 5000))
  map.add_farm("Farm", Peg { x: 17, y: 1 })
  while map.is_busy() { map.step(0.1) }
  road = map.roads[0]
  after = [0, 1, 3, 6, 12].map(seconds => cart_on(road, road.opens() + F32(seconds)))
  expect after.map(cart => cart?.is_loaded) == [none, true, none, none, false]
  expect after[1] is some(cart) and (cart.at - vec2(13.8, 1)).length() < 0.01 and cart.facing.x < 0
}

test "a cart is out of sight in a spiral, and isn't seen to drive straight past its loops" {
  pillar = Peg { x: 9, y: 1 }
  var map = Sheet(County(island(12, 5, peg => if peg == pillar { 900 } else { 50 }), town, 20_000))
  map.add_farm("Top", pillar)
  while map.is_busy() { map.step(0.1) }
  road = map.roads[0]
  expect [0.1, 0.5, 1].map(seconds => cart_on(road, road.opens() + F32(seconds)) is none)
    == [false, true, false]
}

// In a quarter of a second a cart goes 16 m, and a circle of 24 m turns through two thirds of a
// radian in that. A cart faces along a segment, which can add one segment's share of a corner.
test "a cart never jumps or swerves, on hairpins or where its road leaves another" {
  var map = Sheet(County(island(12, 16, peg => peg.y * 35), town, 50_000))
  map.add_farm("High", Peg { x: 1, y: 14 })
  map.add_farm("Branch", Peg { x: 10, y: 15 })
  while map.is_busy() { map.step(0.1) }
  expect map.roads.size == 2 and 0 < map.roads[1].line.length < map.roads[1].journey.length
  for road in map.roads {
    trip = List.filled_by((road.journey.length / 0.8).to_int_clamped(0, 999) - 1, k => {
      cart_on(road, road.opens() + F32(k + 1) / 4) else panic("there's no tunnel")
    })

    expect trip.size > 50 and (trip[trip.size - 1].at - vec2(1, 1)).length() < 1.2
    for k in 1..trip.size {
      expect 0.78 < (trip[k].at - trip[k - 1].at).length() < 0.801
      expect trip[k].facing.dot(trip[k - 1].facing) >= F32(16.0 / 24.0 + 0.197).cos()
    }
  }
}
