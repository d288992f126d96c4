import ../rules/county { County }
import ../rules/grid { Peg }
import ../rules/islands { island, town }
import ../rules/stations { Station }

// There's a ridge from x = 2 to 4, which takes a tunnel of 80 meters.
fn report_on_farm_at(x: Int, budget: Size) -> Report {
  var map =
    Sheet(County(island(14, 4, peg => if 2 <= peg.x <= 4 { 900 } else { 50 }), town, budget))
  map.add_farm("Far End", Peg { x, y: 1 })
  expect Report.of(map).news == "Surveying for Far End…"
  while map.is_busy() { map.step(0.1) }
  Report.of(map)
}

test "a report says what was bought" {
  bought = report_on_farm_at(10, 1000)
  expect bought.news == "Far End gets 180 m of road with 1 tunnel, for 580 crowns."
  expect bought.outlays.map(part => (part.meters, part.crowns))
    == [(100, 100), (0, 0), (80, 480), (0, 0)]
}

test "a report says why a farm has no road" {
  expect report_on_farm_at(10, 500).news
    == "The road to Far End would cost 580 crowns, which is 80 more than is left."
  expect report_on_farm_at(10, 500).farms[0].cell == "80 short"
  expect report_on_farm_at(20, 500).farms[0].cell == "no route"
}

// The pillar is 85 m high, which takes three strides and nine loops, and a plain is all round it.
test "a spiral up a pillar isn't called a tunnel, or paid for as one" {
  pillar = Peg { x: 5, y: 1 }
  var map = Sheet(County(island(8, 5, peg => if peg == pillar { 900 } else { 50 }), town, 20_000))
  map.add_farm("Top", pillar)
  while map.is_busy() { map.step(0.1) }
  bought = Report.of(map)
  expect bought.news == "Top gets 1.5 km of road with 1 spiral, for 14,750 crowns."
  expect bought.outlays.map(part => (part.meters, part.crowns))
    == [(20, 20), (0, 0), (0, 0), (1473, 14_730)]
}

fn road_with_headings(headings: [Int]) -> List<Piece> {
  stops = headings.map(heading => Station { peg: town, heading, level: 0 })
  List.filled_by(stops.size - 1, k => Piece {
    from: stops[k],
    to: stops[k + 1],
    kind: :road,
    strides: 1,
    price: 1,
  })
}

expect hairpins(road_with_headings([0, 14, 12, 10, 8, 8, 8, 10, 12, 14, 0, 0])) == 2
expect hairpins(road_with_headings([0, 1, 2, 3, 4, 5, 6, 7, 8, 6, 8])) == 0

test "the news counts every kind of work, when a road has them all" {
  bends = road_with_headings([0, 14, 12, 10, 8, 8])
  works = [Kind.bridge, :tunnel, :spiral, :spiral].map(kind => Piece { ..bends[4], kind })
  expect describe(bends + works) == "196 m of road with 1 hairpin, 1 bridge, 1 tunnel and 2 spirals"
  expect describe(bends[4..]) == "20 m of road"
}
