import random
import ./islands { island, town }
import ./land { Land }

fn cheapest_route(roads: Network, goal: Peg) -> Route? {
  var survey = Survey(roads)
  while survey.route_to(goal) is none and not survey.is_exhausted() { _ = survey.spread() }
  survey.route_to(goal)
}

fn first_route(country: Land, x: Int, y: Int) -> Route {
  cheapest_route(Network(country, town), Peg { x, y }) else panic("there should be a route")
}

test "a road over a plain goes straight" {
  found = first_route(island(12, 4, _ => 50), 9, 1)
  expect found.price() == 160 and found.pieces.all(piece => piece.to.heading == 0)
}

test "a road climbs a narrow slope by switchbacks" {
  found = first_route(island(12, 24, peg => peg.y * 55), 1, 22)
  sideways = found.pieces.map(piece => piece.to.peg.x - piece.from.peg.x).filter(x => x != 0)
  var hairpins = 0
  for k in 1..sideways.size {
    if sideways[k - 1] * sideways[k] < 0 { hairpins += 1 }
  }

  expect hairpins >= 3
  expect found.pieces.sum(piece => piece.meters()) >= 21 * 55 * 16 / 10
}

test "a river is bridged, and a wall of rock is tunneled" {
  (height, kind) = each((-50, pieces.Kind.bridge), (900, pieces.Kind.tunnel))
  found = first_route(island(12, 4, peg => if 4 <= peg.x <= 6 { height } else { 50 }), 9, 1)
  expect found.pieces.map(piece => piece.kind) == [:road, :road, kind, :road, :road]
}

test "even the top of a pillar can be reached, by a spiral" {
  pillar = Peg { x: 5, y: 1 }
  found = first_route(island(8, 5, peg => if peg == pillar { 900 } else { 50 }), 5, 1)
  expect found.pieces.map(piece => Int(piece.loops)).last() == (85 * 16 - 60).ceil_div(157)
}

test "no route leads to an island that's beyond the longest bridge" {
  rock = Peg { x: 40, y: 2 }
  country = island(41, 5, peg => if peg.x < 8 or peg == rock { 50 } else { -50 })
  expect cheapest_route(Network(country, town), rock) is none
}

test "a second road branches from the first, and a farm beside the road is served for nothing" {
  var roads = Network(island(14, 6, _ => 50), town)
  roads.build(first_route(roads.land, 11, 1))
  expect cheapest_route(roads, Peg { x: 9, y: 2 })?.price() == 28 + 8
  expect cheapest_route(roads, Peg { x: 9, y: 1 })?.price() == 0
}

// This tries every move from every station, over and over, until no price falls.
fn prices_by_brute_force(roads: Network) -> Map<Station, Int> {
  var prices = Map.of(roads.stations(), station => (station, 0))
  loop {
    before = copy prices
    for station, price in before {
      for move in 0..move_count {
        piece = plan(roads.land, station, move) else continue
        prices[piece.to] = min(prices.get(piece.to) else Int.max_value(), price + piece.price)
      }
    }

    if prices == before { return prices }
  }
}

test "on rough islands, every route costs what a search by brute force says" {
  var dice = random.new(each(0..8))
  bumps = List.filled_by(64, _ => dice.below(140) - 15)
  roads =
    Network(island(8, 8, peg => if peg == town { 50 } else { bumps[peg.y * 8 + peg.x] }), town)
  prices = prices_by_brute_force(roads)
  var survey = Survey(roads)
  while not survey.is_exhausted() { _ = survey.spread() }

  expect prices.size > 200
  for k in 0..64 {
    goal = Peg { x: k % 8, y: k / 8 }
    expect survey.route_to(goal)?.price()
      == stops_at(goal).filter_map(stop => prices.get(stop)).min()
  }
}
