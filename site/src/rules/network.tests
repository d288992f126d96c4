import ./pieces { plan }

// Going straight on at ground level, and a span of four strides.
const straight_on = 17
const span_of_four = 37

test "the land can be changed anywhere but under the town, a road or a bridge" {
  gorge = Land.shaped_by(peg => if 12 <= peg.x <= 14 { 0 } else { 100 })
  var network = Network(gorge, Peg { x: 10, y: 10 })
  start = network.stations()[0]
  road = plan(gorge, start, straight_on) else panic("the plain is flat")
  bridge = plan(gorge, road.to, span_of_four) else panic("the gorge is three pegs wide")
  network.build(Route { start, pieces: [road, bridge] })
  expect network.stations().size == 16 + 2

  network.reshape(Land.shaped_by(_ => 900))
  expect List.filled_by(8, k => Int(network.land.height(Peg { x: 9 + k, y: 10 })))
    == [900, 100, 100, 0, 0, 0, 100, 900]
  expect network.land.heights.count(height => height != 900) == 6
}
