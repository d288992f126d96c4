// Why `plan` offers just the pieces in the catalog. Nothing here is run.
part of pieces

pub proof fn offers_just_what_is_listed(land: Land, piece: Piece) {
  require land.is_dry(piece.from.peg)

  claim route.is_allowed(land, piece) == catalog.is_listed(land, piece)

  prove every move: Move {
    if plan(land, piece.from, move) == piece { catalog.is_listed(land, piece) }
  } by {
    lists_what_is_planned(land, piece.from, move)
  }

  if catalog.is_road(land, piece) { offers_each_road(land, piece) }
  if catalog.is_span(land, piece) { offers_each_span(land, piece) }
  if catalog.is_spiral(land, piece) { offers_each_spiral(land, piece) }
}

// Whatever is sold as a tunnel has no loops, and is 3 m underground at every peg that it passes.
pub proof fn every_tunnel_is_underground(land: Land, from: Station, move: Move) {
  claim if plan(land, from, move) is some(piece) and piece.kind == :tunnel {
    piece.loops == 0 and catalog.is_buried(land, piece.from, piece.to, piece.strides, piece.strides)
  }

  lists_what_is_planned(land, from, move)
}

proof fn lists_what_is_planned(land: Land, from: Station, move: Move) {
  claim if plan(land, from, move) is some(piece) { catalog.is_listed(land, piece) }

  if move == move_count - 1 {
    // Each sort of move makes its own sort of piece.
    prove if plan_spiral(land, from) is some(piece) { catalog.is_spiral(land, piece) }
  } else if move >= road_count {
    prove if plan_span(land, from, move - road_count + 2) is some(piece) {
      catalog.is_span(land, piece)
    }
  } else {
    lists_each_road(land, from, move / level_count - 2, move % level_count - top_level)
  }
}

proof fn lists_each_road(land: Land, from: Station, turn: Turn, level: Level) {
  claim if plan_road(land, from, turn, level) is some(piece) { catalog.is_road(land, piece) } by {
    cases turn
  }
}

proof fn offers_each_road(land: Land, piece: Piece) {
  require catalog.is_road(land, piece)

  claim route.is_allowed(land, piece)

  turn = (piece.to.heading - piece.from.heading + 24) % 16 - 8
  grid.every_turn_is_offered(piece.from.heading, piece.to.heading)
  prove -2 <= turn <= 2 and turned(piece.from.heading, turn) == piece.to.heading

  // Both ends are dry, and so are the two pegs that the stride passes between.
  (a, b) = (piece.from.peg, piece.to.peg)
  (half_x, half_y) = ((b.x - a.x) / 2, (b.y - a.y) / 2)
  prove footprint.passes_over(piece, a)
      and footprint.passes_over(piece, b)
      and footprint.passes_over(piece, Peg { x: a.x + half_x, y: b.y - half_y })
      and footprint.passes_over(piece, Peg { x: b.x - half_x, y: a.y + half_y }) by {
    cases piece.to.heading
  }

  prove plan_road(land, piece.from, turn, piece.to.level) == piece
  route.allows_what_is_planned(
    land,
    piece.from,
    u8((turn + 2) * level_count + piece.to.level + top_level),
  )
}

proof fn offers_each_span(land: Land, piece: Piece) {
  require catalog.is_span(land, piece) and land.is_dry(piece.from.peg)

  claim route.is_allowed(land, piece)

  prove plan_span(land, piece.from, piece.strides) == piece

  // This is the move that makes it.
  route.allows_what_is_planned(land, piece.from, road_count + piece.strides - 2)
}

proof fn offers_each_spiral(land: Land, piece: Piece) {
  require catalog.is_spiral(land, piece)

  claim route.is_allowed(land, piece)

  // Only one number of loops is just enough.
  prove plan_spiral(land, piece.from) == piece

  route.allows_what_is_planned(land, piece.from, move_count - 1)
}
