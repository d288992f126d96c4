// Whether a road that's said to have been bought could have been. The land beside it may have
// changed since, and with it the prices, but the ground under it can't have.
import ./catalog
import ./footprint { crosses_water, passes_over }
import ./grid { Peg, stride, turned }
import ./land { Land }
import ./network { Network }
import ./pieces { Move, Piece, move_count, plan, run_needed }
import ./route { Route }

part inspection_proof

pub type Flaw =
  | too_steep
  | turns_too_tightly
  | in_the_water
  | joined_to_nothing
  | ends_elsewhere
  | not_on_offer

// What's wrong with a route as the next road to be built, if anything is.
pub fn flaw_in(road: Route, roads: Network, goal: Peg) -> Flaw? {
  claim (result is none) == roads.could_have_served(goal, road)

  if not road.start.is_stop_at(roads.town)
      and not roads.pieces.any(piece => piece.to == road.start) {
    return :joined_to_nothing
  }

  for k, piece in road.pieces {
    if piece.from != (if k == 0 { road.start } else { road.pieces[k - 1].to }) {
      return :joined_to_nothing
    }

    if not is_on_offer(roads.land, piece) { return diagnose(roads.land, piece) }
  }

  if road.end().is_stop_at(goal) { none } else { :ends_elsewhere }
}

fn is_on_offer(country: Land, piece: Piece) -> Bool {
  claim result == route.fits(country, piece)

  for move in 0..move_count {
    if plan(country, piece.from, move) is some(offered) and piece.matches(offered) { return true }
  }

  false
}

// This only chooses the words for a piece that has already been refused.
fn diagnose(country: Land, piece: Piece) -> Flaw {
  if not [-2, -1, 0, 1, 2].any(turn => turned(piece.from.heading, turn) == piece.to.heading) {
    return :turns_too_tightly
  }

  if piece.from.peg.ahead(piece.to.heading, piece.strides) != piece.to.peg { return :not_on_offer }
  if not country.is_dry(piece.to.peg) or (piece.kind != :bridge and crosses_water(piece, country)) {
    return :in_the_water
  }

  if run_needed(country, piece.from, piece.to) > piece.meters() * 10 { return :too_steep }
  :not_on_offer
}
