// Roads that are laid out by hand on a plain, for tests.
import ../rules/county { County, Purchase }
import ../rules/grid { Heading, Peg }
import ../rules/land { Land }
import ../rules/pieces { Piece }
import ../rules/route { Route }
import ../rules/stations { Level, Station }
import ./sheet { Sheet }

pub const market = Station { peg: Peg { x: 4, y: 10 }, heading: 0, level: 0 }

pub fn route_by(start: Station, steps: [(Heading, Level)]) -> Route {
  var road = Route { start }
  for (heading, level) in steps {
    from = road.end()
    to = Station { peg: from.peg.ahead(heading, 1) else panic("it's off the map"), heading, level }
    road.pieces.push(Piece { from, to, kind: :road, strides: 1, price: 1 })
  }

  road
}

// It goes east from the town, by way of (10, 10).
pub fn straight(level: Level) -> Route {
  route_by(market, List.filled_by(12, k => (0, if 3 <= k <= 8 { level } else { 0 })))
}

// It forks from that at (5, 10), and swings round to go north by way of (10, 10).
pub fn hook(level: Level) -> Route {
  turns: List<(Heading, Level)> = [(0, 0), (2, 0), (2, 0), (2, 0), (0, 0), (14, 0), (12, 0)]
  route_by(market, turns + [(12, level), (12, 0), (12, 0)])
}

pub fn flat_map_with(roads: [Route]) -> Sheet {
  sites = roads.map(road => (Text("Farm"), road.end().peg))
  bought = List.filled_by(roads.size, k => Purchase { farm: k, route: roads[k] })
  shire = County.restored(Land.shaped_by(_ => 50), market.peg, 50_000, sites, sites.size, bought)
  Sheet.restored(shire, bought)
}
