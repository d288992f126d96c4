// The land, the market town, and the roads that have been built out from it.
import ./footprint { passes_over, pegs_under }
import ./grid { Peg }
import ./land { Land }
import ./pieces { Piece }
import ./route { Route, is_drivable, price_of }
import ./stations { Station, stops_at }

pub type Network {
  pub readonly land: Land,
  pub readonly town: Peg,
  pub readonly pieces: List<Piece> = [],
}
  // No road is too steep, turns too tightly or ends in the lake, and only a bridge crosses water,
  // however the land is changed later.
  claim every piece in @pieces { piece.suits_a_cart(@land) }
  // Each piece begins at the town or just as an earlier one ends, with its heading and its level.
  // So a cart meets no step and no sharp corner at a junction either.
  claim every k, piece in @pieces {
    piece.from.is_stop_at(@town) or any earlier in 0..k { @pieces[earlier].to == piece.from }
  }

pub fn Network.new(take land: Land, town: Peg) -> Network { Network { land, town } }

pub spec fn Network.reaches(self, station: Station) -> Bool {
  station.is_stop_at(@town) or any piece in @pieces { piece.to == station }
}

// All the places where a new road could branch off.
pub fn Network.stations(self) -> List<Station> {
  claim every station: Station { result.has(station) == @reaches(station) }

  stops_at(@town) + @pieces.map(piece => piece.to)
}

// The way leads from the town to `end` without a break, and only over pieces that have been built.
pub spec fn Network.leads_to(self, end: Station, way: [Piece]) -> Bool {
  is_drivable(way)
    and (every piece in way { @pieces.has(piece) })
    and (way.first()?.from else end).is_stop_at(@town)
    and (way.last()?.to else end) == end
}

// The pieces that a cart drives over, from the town to a station.
pub fn Network.way_to(self, end: Station) -> List<Piece> {
  proved require @reaches(end)
  claim @leads_to(end, result)

  var way = List<Piece>(), here = end
  for k, piece in reverse @pieces {
    invariant here.is_stop_at(@town) or any earlier in 0..k { @pieces[earlier].to == here }
    invariant here == (way.last()?.from else end)
    invariant every n, later in way {
      @pieces.has(later) and later.to == if n == 0 { end } else { way[n - 1].from }
    }

    if piece.to != here { continue }
    way.push(piece)
    here = piece.from
  }

  way.reversed()
}

// The route could be built, and would take a cart from the existing roads to the goal.
pub spec fn Network.could_serve(self, goal: Peg, route: Route) -> Bool {
  @reaches(route.start) and route.is_buildable(@land) and route.end().is_stop_at(goal)
}

// The same, whatever the pieces cost.
pub spec fn Network.could_have_served(self, goal: Peg, route: Route) -> Bool {
  @reaches(route.start) and route.lies_on(@land) and route.end().is_stop_at(goal)
}

pub spec fn Network.is_cheapest(self, goal: Peg, route: Route) -> Bool {
  @could_serve(goal, route) and every other: Route {
    if @could_serve(goal, other) { price_of(route.pieces) <= price_of(other.pieces) }
  }
}

pub spec fn Network.has_no_route(self, goal: Peg) -> Bool {
  every route: Route { not @could_serve(goal, route) }
}

pub fn Network.build(edit self, route: Route) {
  proved require @reaches(route.start) and route.lies_on(@land)
  claim @pieces == old @pieces + route.pieces and @land == old @land and @town == old @town

  @pieces.extend(route.pieces)
}

pub spec fn Network.stands_on(self, peg: Peg) -> Bool {
  peg == @town or any piece in @pieces { passes_over(piece, peg) }
}

// Changes the land to `wanted`, except under the town and the roads.
pub fn Network.reshape(edit self, take wanted: Land) {
  claim @pieces == old @pieces and @town == old @town
  claim every peg: Peg {
    is_fixed = (old self).stands_on(peg)
    @land.height(peg) == if is_fixed { (old @land).height(peg) } else { (old wanted).height(peg) }
  }

  wanted.set_height(@town, @land.height(@town))
  for piece in @pieces { restore_ground(edit wanted, @land, piece) }

  prove every piece in @pieces { piece.suits_a_cart(wanted) } by {
    needs_only_its_own_ground(piece, @land, wanted)
  }

  @land = wanted
}

fn restore_ground(edit land: Land, original: Land, piece: Piece) {
  proved require piece.is_straight()
  claim every peg: Peg {
    land.height(peg)
      == if passes_over(piece, peg) { original.height(peg) } else { (old land).height(peg) }
  }

  under = pegs_under(piece)
  for k, next in under {
    invariant every peg: Peg {
      land.height(peg)
        == if under[..k].has(peg) { original.height(peg) } else { (old land).height(peg) }
    }

    land.set_height(next, original.height(next))
  }
}

proof fn needs_only_its_own_ground(piece: Piece, before: Land, after: Land) {
  require piece.suits_a_cart(before)
  require every peg: Peg {
    if passes_over(piece, peg) { after.height(peg) == before.height(peg) }
  }

  claim piece.suits_a_cart(after)

  prove passes_over(piece, piece.from.peg) and passes_over(piece, piece.to.peg)
}
