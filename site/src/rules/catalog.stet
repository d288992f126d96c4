// The pieces and prices in README.md, said without the code's constants or its numbered moves.
// "Cheapest" and "no route" are about what `plan` offers, so they'd stay true if it overcharged or
// left a piece out. This rules that out. Nothing here is run.
import ./footprint { is_on_the_map, is_over_dry_land }
import ./grid { Peg, cart_can_turn, corner_cut, stride }
import ./land { Land }
import ./pieces { Piece, Strides }
import ./stations { Station }

pub spec fn is_listed(land: Land, piece: Piece) -> Bool {
  is_road(land, piece) or is_span(land, piece) or is_spiral(land, piece)
}

// A road goes one stride, and halfway along it's within 10 m of the ground.
pub spec fn is_road(land: Land, piece: Piece) -> Bool {
  bend = (piece.to.heading - piece.from.heading + 24) % 16 - 8
  earthworks_percent = 3 * piece.to.level * piece.to.level + land.squared_slope(piece.to.peg) / 6
  piece.kind == :road
    and piece.strides == 1
    and piece.loops == 0
    and piece.is_straight()
    and cart_can_turn(piece.from.heading, piece.to.heading)
    and run_lacking(land, piece) <= 0
    and is_over_dry_land(piece, land)
    and gap_halfway(land, piece).abs() <= 100
    and piece.price == run(piece) + run(piece) * earthworks_percent / 100 + 2 * bend * bend
}

// At each peg that it passes, a bridge is over water or 3 m in the air, and a tunnel is 3 m down.
pub spec fn is_span(land: Land, piece: Piece) -> Bool {
  goes_straight_on(land, piece)
    and piece.strides >= 2
    and piece.loops == 0
    and run_lacking(land, piece) <= 0
    and match piece.kind {
      :road | :spiral => false
      :bridge => is_aloft(land, piece.from, piece.to, piece.strides, piece.strides)
        and piece.price
          == 4 * run(piece)
            + 8 * pier_meters(land, piece.from, piece.to, piece.strides, piece.strides)
      :tunnel => is_buried(land, piece.from, piece.to, piece.strides, piece.strides)
        and is_over_dry_land(piece, land)
        and piece.price == 6 * run(piece)
    }
}

// A spiral goes three strides, and has no more loops than it needs.
pub spec fn is_spiral(land: Land, piece: Piece) -> Bool {
  goes_straight_on(land, piece)
    and piece.strides == 3
    and piece.is_paid_spiral()
    and (piece.loops - 1) * 1570 < run_lacking(land, piece) <= piece.loops * 1570
    and is_on_the_map(piece)
    and is_over_dry_land(piece, land)
}

spec fn goes_straight_on(land: Land, piece: Piece) -> Bool {
  piece.is_straight()
    and piece.to.heading == piece.from.heading
    and piece.from.level == 0
    and piece.to.level == 0
    and land.is_dry(piece.to.peg)
}

// The meters from one end to the other.
spec fn run(piece: Piece) -> Int { stride(piece.to.heading).meters * piece.strides }

// How many more decimeters than that it would take to keep to 1 in 16, once its corner is rounded.
spec fn run_lacking(land: Land, piece: Piece) -> Int {
  (piece.to.height(land) - piece.from.height(land)).abs() * 16
    + corner_cut(piece.from.heading, piece.to.heading)
    - run(piece) * 10
}

// The middle of a stride is halfway between two pegs.
spec fn gap_halfway(land: Land, piece: Piece) -> Int {
  (a, b) = (piece.from.peg, piece.to.peg)
  (half_x, half_y) = ((b.x - a.x) / 2, (b.y - a.y) / 2)
  below = land.height(Peg { x: a.x + half_x, y: b.y - half_y })
    + land.height(Peg { x: b.x - half_x, y: a.y + half_y })
  (piece.from.height(land) + piece.to.height(land) - below) / 2
}

// ## What's under a span, at the pegs before `until`

pub spec fn is_aloft(land: Land, from: Station, to: Station, strides: Strides, until: Int) -> Bool {
  every k in 1..until {
    gap(land, from, to, strides, k) >= 30 or ground(land, from, k) < 0
  }
}

pub spec fn is_buried(
  land: Land,
  from: Station,
  to: Station,
  strides: Strides,
  until: Int,
) -> Bool {
  every k in 1..until { gap(land, from, to, strides, k) <= -30 }
}

pub spec fn pier_meters(
  land: Land,
  from: Station,
  to: Station,
  strides: Strides,
  until: Int,
) -> Int {
  range_list(1, until).sum(k => gap(land, from, to, strides, k).abs() / 10)
}

pub spec fn ground(land: Land, from: Station, k: Int) -> Int {
  if 0 <= k <= 12 and from.peg.ahead(from.heading, u8(k)) is some(peg) {
    land.height(peg)
  } else {
    0
  }
}

spec fn gap(land: Land, from: Station, to: Station, strides: Strides, k: Int) -> Int {
  from.height(land) + (to.height(land) - from.height(land)) * k / strides - ground(land, from, k)
}
