// Why the survey's route is the cheapest, and why a survey ends. Nothing here is run.
part of survey

spec fn starts_from_the_roads(known: Bids, roads: Network) -> Bool {
  every station: Station {
    if roads.reaches(station) { known.has_at_most(station.index(), 0) }
  }
}

// Each bid could be honored. Either its station is on a road, or its move leads there from a
// station that's cheaper by at least the price of the move.
spec fn are_honest(known: Bids, roads: Network) -> Bool {
  every index: StationIndex {
    if known.best[index] is some(bid) {
      if bid.price == 0 {
        roads.reaches(Station.numbered(index))
      } else {
        plan(roads.land, Station.numbered(bid.from), bid.move) is some(piece)
          and piece.to.index() == index
          and known.has_at_most(bid.from, bid.price - piece.price)
      }
    }
  }
}

// Every move has been tried from every station that costs less than `reach`.
spec fn is_complete_below(known: Bids, roads: Network, reach: Int) -> Bool {
  every index: StationIndex {
    if known.best[index] is some(bid) and bid.price < reach {
      has_looked_out(known, roads, index, bid.price)
    }
  }
}

spec fn has_looked_out(known: Bids, roads: Network, from: StationIndex, price: Int) -> Bool {
  every move in 0..move_count { has_tried(known, roads, from, price, move) }
}

spec fn has_tried(
  known: Bids,
  roads: Network,
  from: StationIndex,
  price: Int,
  move: pieces.Move,
) -> Bool {
  if plan(roads.land, Station.numbered(from), move) is some(piece) {
    known.has_at_most(piece.to.index(), price + piece.price)
  }
}

// Any bid that has changed is cheaper than it was, and still dearer than `floor`.
spec fn only_improves(before: Bids, after: Bids, floor: Int) -> Bool {
  every index: StationIndex {
    after.best[index] == before.best[index]
      or (after.best[index] is some(bid)
        and bid.price > floor
        and not before.has_at_most(index, bid.price))
  }
}

// Follow any route for `count` pieces. If that's within reach, the survey has a bid that's as good.
proof fn overlooks_no_route(survey: Survey, other: Route, count: Int) {
  require survey.network.reaches(other.start) and other.is_buildable(survey.network.land)
  require 0 <= count <= other.pieces.size
  require price_of(other.pieces[..count]) <= survey.reach or survey.is_exhausted()
  decreases count

  claim survey.known.has_at_most(
    other.station_after(count).index(),
    price_of(other.pieces[..count]),
  )

  if count > 0 {
    overlooks_no_route(survey, other, count - 1)
    (last, before) = (other.pieces[count - 1], price_of(other.pieces[..count - 1]))

    // Every piece costs something, so the station before the last one is strictly within reach.
    prove price_of(other.pieces[..count]) == before + last.price
    overlooks_no_piece(survey, last, before)
  }
}

proof fn overlooks_no_piece(survey: Survey, piece: Piece, before: Int) {
  require route.is_allowed(survey.network.land, piece)
  require survey.known.has_at_most(piece.from.index(), before)
  require before < survey.reach or survey.is_exhausted()

  claim survey.known.has_at_most(piece.to.index(), before + piece.price)
}

spec fn is_ahead(best: Bid?, reach: Int) -> Bool {
  if best is some(bid) { bid.price >= reach }
}

// How many stations the survey has yet to look out from.
spec fn stations_ahead(best: [Bid?], reach: Int) -> Int { best.count(bid => is_ahead(bid, reach)) }

// A station that the survey has passed is never ahead of it again.
proof fn leaves_stations_behind(before: Bids, after: Bids, reach: Int, passed: StationIndex?) {
  require only_improves(before, after, reach)
  require if passed is some(index) { before.best[index]?.price == reach }

  claim stations_ahead(after.best, reach + 1) + Int(passed is not none)
    <= stations_ahead(before.best, reach)

  // Count them a station at a time.
  prove every count in 0..before.best.size + 1 {
    stations_ahead(after.best[..count], reach + 1) + Int(passed is some(index) and index < count)
      <= stations_ahead(before.best[..count], reach)
  }
}
