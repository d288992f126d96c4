import shading { vec2 }
import ../rules/county { County }
import ../rules/grid { Peg }
import ../rules/islands { island, town }
import ./sheet { Sheet }

test "a cart goes to town loaded, is hidden in the tunnel, rests, and comes back empty" {
  var map = Sheet(County(island(20, 4, peg => if 5 <= peg.x <= 9 { 900 } else { 50 }), town, 5000))
  map.county.add_farm("Farm", Peg { x: 17, y: 1 })
  while map.is_busy() { map.step(0.1) }
  road = map.roads[0]
  after = [0, 1, 3, 6, 12].map(seconds => cart_on(road, road.opens() + F32(seconds)))
  expect after.map(cart => cart?.is_loaded) == [none, true, none, none, false]
  expect after[1] is some(cart) and (cart.at - vec2(13.8, 1)).length() < 0.01 and cart.facing.x < 0
}
