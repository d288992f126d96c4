// A line that a road could follow.
import ./grid { cart_can_turn }
import ./land { Land }
import ./pieces { Move, Piece, plan }
import ./stations { Station }

// It has no pieces if it ends where it starts.
pub data Route { start: Station, pieces: List<Piece> = [] }

// Where a cart is once it has driven so many of the pieces.
pub spec fn Route.station_after(self, count: Int) -> Station {
  if 0 < count <= @pieces.size { @pieces[count - 1].to } else { @start }
}

pub fn Route.end(self) -> Station {
  claim result == @station_after(@pieces.size)

  @pieces.last()?.to else @start
}

pub fn Route.price(self) -> Int {
  claim result == price_of(@pieces)

  @pieces.sum(piece => Int(piece.price))
}

pub spec fn price_of(pieces: [Piece]) -> Int { pieces.sum(piece => Int(piece.price)) }

// The land allows each piece, and each begins where the one before it ends.
pub spec fn Route.is_buildable(self, land: Land) -> Bool {
  every k, piece in @pieces { piece.from == @station_after(k) and is_allowed(land, piece) }
}

// The same, but the prices may be those of an earlier day.
pub spec fn Route.lies_on(self, land: Land) -> Bool {
  every k, piece in @pieces { piece.from == @station_after(k) and fits(land, piece) }
}

// Each piece goes on from the one before it, by a turn that a cart can make.
pub spec fn is_drivable(pieces: [Piece]) -> Bool {
  every k, piece in pieces {
    piece.is_straight()
      and cart_can_turn(piece.from.heading, piece.to.heading)
      and (k == 0 or piece.from == pieces[k - 1].to)
  }
}

pub spec fn is_allowed(land: Land, piece: Piece) -> Bool {
  any move: Move { plan(land, piece.from, move) == piece }
}

pub spec fn fits(land: Land, piece: Piece) -> Bool {
  any move: Move {
    plan(land, piece.from, move) is some(offered) and piece.matches(offered)
  }
}

pub proof fn allows_what_is_planned(land: Land, from: Station, move: Move) {
  claim if plan(land, from, move) is some(piece) { is_allowed(land, piece) }
}
