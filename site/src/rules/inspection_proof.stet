// What an inspection lets through, and what it can't refuse. Nothing here is run.
part of inspection

// A file can't bring in a tunnel that isn't underground.
pub proof fn passes_only_buried_tunnels(country: Land, piece: Piece) {
  require route.fits(country, piece) and piece.kind == :tunnel

  claim catalog.is_buried(country, piece.from, piece.to, piece.strides, piece.strides)
}

spec fn has_the_same_ground(piece: Piece, then: Land, now: Land) -> Bool {
  every peg: Peg {
    if passes_over(piece, peg) { now.height(peg) == then.height(peg) }
  }
}

// No sculpting makes a piece that was bought fail its inspection, and so lose someone their map.
pub proof fn passes_whatever_was_bought(piece: Piece, then: Land, now: Land) {
  require route.is_allowed(then, piece) and then.is_dry(piece.from.peg)
  require has_the_same_ground(piece, then, now)

  claim route.fits(now, piece)

  pieces.offers_just_what_is_listed(then, piece)
  prove passes_over(piece, piece.from.peg) and passes_over(piece, piece.to.peg)
  if piece.kind == :road {
    // Only its price can have changed, with the slope beside it.
    bend = (piece.to.heading - piece.from.heading + 24) % 16 - 8
    percent = 3 * piece.to.level * piece.to.level + now.squared_slope(piece.to.peg) / 6
    meters = Int(stride(piece.to.heading).meters)
    today = Piece { ..piece, price: meters + meters * percent / 100 + 2 * bend * bend }
    passes_over_the_pegs_halfway(piece)
    prove catalog.is_road(now, today)
    pieces.offers_just_what_is_listed(now, today)
  } else {
    if piece.kind != :spiral { is_still_a_span(piece, then, now) }
    pieces.offers_just_what_is_listed(now, piece)
  }
}

proof fn passes_over_the_pegs_halfway(piece: Piece) {
  require piece.is_straight() and piece.strides == 1

  spec (a, b) = (piece.from.peg, piece.to.peg)
  spec (half_x, half_y) = ((b.x - a.x) / 2, (b.y - a.y) / 2)
  claim passes_over(piece, Peg { x: a.x + half_x, y: b.y - half_y })
    and passes_over(piece, Peg { x: b.x - half_x, y: a.y + half_y })
}

proof fn is_still_a_span(piece: Piece, then: Land, now: Land) {
  require catalog.is_span(then, piece) and has_the_same_ground(piece, then, now)

  claim catalog.is_span(now, piece)

  prove passes_over(piece, piece.from.peg) and passes_over(piece, piece.to.peg)
  prove every k in 1..Int(piece.strides) {
    catalog.ground(now, piece.from, k) == catalog.ground(then, piece.from, k)
  } by {
    passes_over_its_line(piece, u8(k))
  }
}

proof fn passes_over_its_line(piece: Piece, strides: u8) {
  require piece.is_straight() and strides <= piece.strides

  claim if piece.from.peg.ahead(piece.to.heading, strides) is some(peg) { passes_over(piece, peg) }
}
