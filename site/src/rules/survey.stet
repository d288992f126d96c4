// The search for the cheapest route. It spreads from every existing road at once, a crown at a
// time, so that it can be watched. This is Dijkstra's algorithm, with a bucket for each price.
import ./bids { Bid, Bids }
import ./grid { Peg }
import ./network { Network }
import ./pieces { Piece, highest_price, move_count, plan }
import ./route { Route, price_of }
import ./stations { Station, StationIndex, stops_at }

part survey_proof

pub type Survey { pub readonly network: Network, pub readonly reach: Size = 0, known: Bids }
  claim starts_from_the_roads(@known, @network)
  claim are_honest(@known, @network)
  claim is_complete_below(@known, @network, @reach)

pub fn Survey.new(take roads: Network) -> Survey {
  claim result.network == roads

  var known = Bids()
  for start in roads.stations() {
    known.offer(start.index(), Bid { price: 0, from: start.index(), move: 0 })
  }

  Survey { network: roads, known }
}

// Whether it has been everywhere that a road can go.
pub fn Survey.is_exhausted(self) -> Bool { @known.are_all_under(@reach) }

// It can't spread by more crowns than this before it's exhausted. Each station that it has yet to
// look out from can raise the highest bid by at most the price of one piece.
pub spec fn Survey.crowns_to_go(self) -> Int {
  claim result >= 0

  stations_ahead(@known.best, @reach) * (highest_price + 1) + max(@known.ceiling() - @reach, 0)
}

// Spreads until it gets to the goal, has gone so many crowns, or has looked at so many stations.
pub fn Survey.spread_toward(edit self, goal: Peg, crowns: Size, most_stations: Size) {
  claim @network == old @network
  claim if crowns > 0 and most_stations > 0 {
    @is_exhausted() or @best_stop_at(goal) is not none or @crowns_to_go() < old @crowns_to_go()
  }

  var looked_at = 0
  for gone in 0..crowns {
    invariant @crowns_to_go() + gone <= old @crowns_to_go() and (gone > 0 or looked_at == 0)

    if looked_at >= most_stations or @is_exhausted() or @best_stop_at(goal) is not none { return }
    looked_at += @spread()
  }
}

// Reaches one crown further, and returns how many stations that took.
fn Survey.spread(edit self) -> Size {
  claim @network == old @network
  claim old @is_exhausted() or @crowns_to_go() < old @crowns_to_go()

  due = @known.stations_priced(@reach)
  for k, index in due {
    invariant are_honest(@known, @network) and only_improves(old @known, @known, @reach)
    invariant every done in 0..k { has_looked_out(@known, @network, due[done], @reach) }
    invariant @known.ceiling() <= max(old @known.ceiling(), @reach + highest_price + 1)
    invariant k > 0 or @known.ceiling() == old @known.ceiling()

    look_out(edit @known, @network, index, @reach)
  }

  proof leaves_stations_behind(old @known, @known, @reach, due.first())
  @reach += 1
  due.size
}

// Bids for each station that's one move from this one, which can be had for `price`.
fn look_out(edit known: Bids, roads: Network, from: StationIndex, price: Size) {
  proved require are_honest(known, roads) and known.has_at_most(from, price)
  claim are_honest(known, roads) and only_improves(old known, known, price)
  claim has_looked_out(known, roads, from, price)
  claim known.ceiling() <= max(old known.ceiling(), price + highest_price + 1)

  station = Station.numbered(from)
  for move in 0..move_count {
    invariant are_honest(known, roads) and only_improves(old known, known, price)
    invariant every tried in 0..move { has_tried(known, roads, from, price, tried) }
    invariant known.ceiling() <= max(old known.ceiling(), price + highest_price + 1)

    piece = plan(roads.land, station, move) else continue
    known.offer(piece.to.index(), Bid { price: price + piece.price, from, move })
  }
}

// The cheapest way to stop at a peg. It's none until the survey has reached far enough to be sure.
pub fn Survey.best_stop_at(self, peg: Peg) -> Station? {
  claim if result is some(best) { best.is_stop_at(peg) and @price_so_far(best) <= @reach }
  claim every stop: Station {
    if stop.is_stop_at(peg) and @price_so_far(stop) <= @reach {
      result is some(best) and @price_so_far(best) <= @price_so_far(stop)
    }
  }

  best = try stops_at(peg).min_by(stop => @price_so_far(stop))
  if @price_so_far(best) <= @reach { best } else { none }
}

fn Survey.price_so_far(self, station: Station) -> Int {
  @known.best[station.index()]?.price else Int.max_value()
}

// The last piece of the best route to a station. It's none if the station is on an existing road.
pub fn Survey.piece_into(self, station: Station) -> Piece? {
  claim if result is some(piece) {
    piece.to == station and route.is_allowed(@network.land, piece)
  }

  bid = try @known.best[station.index()]
  if bid.price == 0 { return none }
  proof route.allows_what_is_planned(@network.land, Station.numbered(bid.from), bid.move)
  plan(@network.land, Station.numbered(bid.from), bid.move)
}

// This is none if the survey hasn't got there yet.
pub fn Survey.route_to(self, goal: Peg) -> Route? {
  claim if result is some(found) { @network.is_cheapest(goal, found) }
  claim if result is none and @is_exhausted() { @network.has_no_route(goal) }
  claim (result is none) == (@best_stop_at(goal) is none)

  prove every other: Route {
    if @network.could_serve(goal, other) and (price_of(other.pieces) <= @reach or @is_exhausted()) {
      @known.has_at_most(other.end().index(), price_of(other.pieces))
    }
  } by {
    overlooks_no_route(self, other, other.pieces.size)
  }

  @trace_back(try @best_stop_at(goal))
}

fn Survey.trace_back(self, end: Station) -> Route {
  proved require @known.best[end.index()] is not none
  claim @network.reaches(result.start) and result.is_buildable(@network.land)
  claim result.end() == end and price_of(result.pieces) <= @price_so_far(end)

  var found = Route { start: end }
  while @piece_into(found.start) is some(piece) {
    // What has been traced so far is a sound route, and the rest can be had for what's left.
    invariant found.is_buildable(@network.land) and found.end() == end
    invariant @known.has_at_most(found.start.index(), @price_so_far(end) - price_of(found.pieces))
    decreases @price_so_far(found.start)

    found = Route { start: piece.from, pieces: [piece] + found.pieces }
  }

  found
}
