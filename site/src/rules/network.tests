import ./pieces { plan }

// Going straight on at ground level, and a span of four strides.
const straight_on = 17
const span_of_four = 37

test "the land can be changed anywhere but under the town, a road or a bridge" {
  gorge = Land.shaped_by(peg => if 12 <= peg.x <= 14 { 0 } else { 100 })
  var network = Network(gorge, Peg { x: 10, y: 10 })
  start = network.stations()[0]
  road = plan(gorge, start, straight_on) else panic("the plain is flat")
  bridge = plan(gorge, road.to, span_of_four) else panic("the gorge is three pegs wide")
  network.build(Route { start, pieces: [road, bridge] })
  expect network.stations().size == 16 + 2

  network.reshape(Land.shaped_by(_ => 900))
  expect List.filled_by(8, k => Int(network.land.height(Peg { x: 9 + k, y: 10 })))
    == [900, 100, 100, 0, 0, 0, 100, 900]
  expect network.land.heights.count(height => height != 900) == 6
}

test "a river can't be dug between the two ends of a slanting road" {
  plain = Land.shaped_by(_ => 100)
  var network = Network(plain, Peg { x: 10, y: 10 })
  start = network.stations()[1]
  road = plan(plain, start, straight_on) else panic("the plain is flat")
  network.build(Route { start, pieces: [road] })

  network.reshape(Land.shaped_by(_ => -100))
  dry = List.filled_by(grid.peg_count, k => Peg.numbered(k)).filter(peg => network.land.is_dry(peg))
  expect dry.map(peg => (Int(peg.x), Int(peg.y))) == [(10, 10), (11, 10), (11, 11), (12, 11)]
}
