import ../rules/grid { Heading, Peg }
import ../rules/route { Route }
import ../rules/stations { Level }
import ./drafts { hook, market, route_by, straight }

fn crossings_of(roads: [Route], country: Land) -> Crossings {
  var all = Crossings()
  for road in roads {
    all.add_road(road.pieces, Centerline.of(road.pieces), country)
  }

  all
}

// Each pair is a leg and one that's drawn over it, and both begin at this peg.
fn overlaps_at(peg: Peg, all: Crossings) -> List<(Int, Int)> {
  var found = List<(Int, Int)>()
  for lower, above in all.above {
    for higher in above {
      if [lower, higher].all(leg => all.legs[leg].piece.from.peg == peg) {
        found.push((lower, higher))
      }
    }
  }

  found
}

test "the higher road is drawn over the lower, or the later if they're level, but not at a fork" {
  (first, second) = (each(-1, 0, 1), each(-1, 0, 1))
  all = crossings_of([straight(first), hook(second)], Land.shaped_by(_ => 50))
  expect overlaps_at(Peg { x: 10, y: 10 }, all) == [if first > second { (20, 6) } else { (6, 20) }]
  for x in [4, 5] { expect overlaps_at(Peg { x, y: 10 }, all).is_empty() }
}

test "a road that loops over itself isn't joined to itself there" {
  level = each(-1, 1)
  steps = [0, 0, 0, 0, 0, 2, 4, 6, 8, 10, 12, 12, 12].map(heading => (Heading(heading), Level(0)))
  road = route_by(market, steps[..10] + [(12, 0), (12, level), (12, 0)])
  all = crossings_of([road], Land.shaped_by(_ => 50))
  expect overlaps_at(Peg { x: 7, y: 10 }, all) == [if level < 0 { (12, 3) } else { (3, 12) }]
}

// The roads cross between pegs, on ground that falls gently, so their heights differ by very
// little.
test "two roads that cross once are never woven together" (tilt: (i8, i8), is_later: Bool) {
  country = Land.shaped_by(peg => 900 + (peg.x * tilt.0 + peg.y * tilt.1) / 32)
  steps = [0, 2, 2, 1, 15, 14, 15, 15, 15, 15].map(heading => (Heading(heading), Level(0)))
  (slanting, east) = (route_by(market, steps), route_by(market, List.filled(20, (0, 0))))
  roads = if is_later { [east, slanting] } else { [slanting, east] }
  all = crossings_of(roads, country)
  var tops = Set<Bool>()
  for lower, above in all.above {
    for higher in above {
      is_one_road = (lower < roads[0].pieces.size) == (higher < roads[0].pieces.size)
      if all.legs[lower].piece.from.peg.x > 9 and not is_one_road { tops.add(higher > lower) }
    }
  }

  expect tops.size == 1
}
