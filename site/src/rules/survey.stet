// The search for the cheapest route. It spreads from every existing road at once, a crown at a
// time, so that it can be watched. This is Dijkstra's algorithm, with a bucket for each price.
import ./grid { Peg }
import ./network { Network }
import ./pieces { Move, Piece, move_count, plan }
import ./route { Route }
import ./stations { Station, StationIndex, station_count, stops_at }

// The best way to a station that's known so far: its whole price, and its last move.
data Bid { price: Size, from: StationIndex, move: Move }

// Each station that can be had for less than `reach` has been looked out from. `buckets` lists the
// others by the price of their bids, and keeps a station under its old price when it gets a new
// one.
pub type Survey {
  pub readonly network: Network,
  pub readonly reach: Size = 0,
  bids: List<Bid?>,
  buckets: List<List<StationIndex>>,
} where bids.size == station_count

pub fn Survey.new(take network: Network) -> Survey {
  starts = network.stations().map(station => station.index())
  var bids = List<Bid?>.filled(station_count, none)
  for start in starts { bids[start] = Bid { price: 0, from: start, move: 0 } }
  Survey { network, bids, buckets: [starts] }
}

// Whether it has been everywhere that a road can go.
pub fn Survey.is_exhausted(self) -> Bool { @reach >= @buckets.size }

// Spreads until it gets to the goal, has gone so many crowns, or has looked at so many stations.
pub fn Survey.spread_toward(edit self, goal: Peg, crowns: Size, most_stations: Size) {
  claim @network == old @network

  var looked_at = 0
  for _ in 0..crowns {
    if looked_at >= most_stations or @is_exhausted() or @best_stop_at(goal) is not none { return }
    looked_at += @spread()
  }
}

// Reaches one crown further, and returns how many stations that took.
fn Survey.spread(edit self) -> Size {
  if @is_exhausted() { return 0 }

  due = replace(edit @buckets[@reach], [])
  for index in due {
    if @bids[index]?.price == @reach { @look_out_from(index) }
  }

  @reach += 1
  due.size
}

fn Survey.look_out_from(edit self, from: StationIndex) {
  station = Station.numbered(from)
  for move in 0..move_count {
    piece = plan(@network.land, station, move) else continue
    @offer(piece.to.index(), Bid { price: @reach + piece.price, from, move })
  }
}

fn Survey.offer(edit self, to: StationIndex, bid: Bid) {
  if @bids[to] is some(best) and best.price <= bid.price { return }

  @bids[to] = bid
  while @buckets.size <= bid.price { @buckets.push([]) }
  @buckets[bid.price].push(to)
}

// The cheapest way to stop at a peg. It's none until the survey has reached far enough to be sure.
pub fn Survey.best_stop_at(self, peg: Peg) -> Station? {
  var best: Station? = none, limit = Int(@reach)
  for stop in stops_at(peg) {
    bid = @bids[stop.index()] else continue
    if bid.price <= limit { (best, limit) = (stop, bid.price) }
  }

  best
}

// The last piece of the best route to a station. It's none if the station is on an existing road.
pub fn Survey.piece_into(self, station: Station) -> Piece? {
  bid = try @bids[station.index()]
  if bid.price == 0 { return none }
  plan(@network.land, Station.numbered(bid.from), bid.move)
}

// This is none if the survey hasn't got there yet.
pub fn Survey.route_to(self, goal: Peg) -> Route? {
  var found = Route { start: try @best_stop_at(goal) }
  while @piece_into(found.start) is some(piece) {
    found = Route { start: piece.from, pieces: [piece] + found.pieces }
  }

  found
}
