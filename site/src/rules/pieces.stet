// The pieces that roads are made of: which ones can be built, and what each costs.
import ./catalog
import ./footprint { crosses_water, is_on_the_map, is_over_dry_land }
import ./grid { Peg, Turn, cart_can_turn, corner_cut, meters_between_pegs, stride, turned }
import ./land { Land }
import ./route
import ./stations { Level, Station, level_count, top_level }

part pieces_proof

// No road is steeper than 1 in 16.
pub const run_per_rise = 16

// Money is in crowns. A straight road over flat ground costs one for each meter.
pub const highest_price = 100_000_000
pub type Price = Int where 1 <= it <= highest_price

const bend_price = 2
const deck_price_per_meter = 4
const pier_price_per_meter = 8
const tunnel_price_per_meter = 6
const spiral_price_per_meter = 10

// A bridge has to clear the ground by this many decimeters, and a tunnel needs as much over it.
const clearance = 30
const deepest_earthworks = 100

// A spiral is part tunnel and part viaduct, and gains its height by whole loops. A loop's length is
// rounded down.
pub const loop_radius = 25
const loop_meters = loop_radius * 628 / 100
claim loop_radius >= grid.turning_radius and loop_meters * 10_000 <= 2 * 31_415 * loop_radius

pub type Kind = road | bridge | tunnel | spiral

const spiral_strides = 3
const longest_span = 12
pub type Strides = u8 where 1 <= it <= longest_span

// The ways to go on from a station are numbered. A road goes one stride, with any turn and to any
// level. A span, which is a bridge or a tunnel, goes straight on for two strides or more. The last
// move is a spiral.
const road_count = 5 * level_count
pub const move_count: u8 = road_count + longest_span
pub type Move = u8 where it < move_count

pub data Piece {
  from: Station,
  to: Station,
  kind: Kind,
  strides: Strides,
  loops: u8 = 0,
  price: Price,
}

pub fn Piece.meters(self) -> Int {
  Int(stride(@to.heading).meters) * @strides + Int(@loops) * loop_meters
}

// It's the piece that's offered, whatever it cost. But a spiral's loops only count toward its run
// if they were paid for, so that has to have its price too.
pub fn Piece.matches(self, offered: Piece) -> Bool {
  self == if @kind == :spiral { offered } else { Piece { ..offered, price: @price } }
}

// The rules below have the figures from README.md written out, so that changing one of the code's
// constants can't change what's claimed.

// Only a spiral has loops, and every meter of it is paid for at a spiral's price.
pub spec fn Piece.is_paid_spiral(self) -> Bool {
  meters = stride(@to.heading).meters * @strides + @loops * 157
  @kind == :spiral and @loops > 0 and @price == meters * 10
}

// The piece keeps to 1 in 16: whatever run its paid loops don't give it, the distance between its
// ends does, less what's cut off the corner that it begins with. Both sides are in decimeters, and
// are squared to keep that distance exact.
pub spec fn Piece.is_gentle(self, land: Land) -> Bool {
  rise = (@to.height(land) - @from.height(land)).abs()
  run_in_loops = if @is_paid_spiral() { @loops * 1570 } else { 0 }
  run_left = max(rise * 16 + corner_cut(@from.heading, @to.heading) - run_in_loops, 0)
  run_left * run_left <= @from.peg.squared_distance(@to.peg) * 200 * 200
}

pub spec fn Piece.is_straight(self) -> Bool { @from.peg.ahead(@to.heading, @strides) == @to.peg }

pub spec fn Piece.suits_a_cart(self, land: Land) -> Bool {
  @is_gentle(land)
    and (if @kind == :spiral { @is_paid_spiral() } else { @loops == 0 })
    and cart_can_turn(@from.heading, @to.heading)
    and land.is_dry(@to.peg)
    and @is_straight()
    and is_on_the_map(self)
    and (@kind == :bridge or is_over_dry_land(self, land))
}

// Whatever else a piece says of itself, it only gains more than 2.8 m in a stride if it's a spiral,
// and then each meter of height costs at least as much as 16 m of road.
pub proof fn no_cliff_is_climbed_for_nothing(piece: Piece, land: Land) {
  require piece.suits_a_cart(land)

  spec rise = (piece.to.height(land) - piece.from.height(land)).abs()
  claim if rise > 28 * piece.strides { piece.kind == :spiral and piece.price * 10 >= rise * 16 }

  spec (apart, longest) = (piece.from.peg.squared_distance(piece.to.peg), 448 * piece.strides)
  prove apart * 200 * 200 <= longest * longest
  prove if rise * 16 > longest { (rise * 16) * (rise * 16) > longest * longest }
}

// The piece that a move would build, or none if the land doesn't allow it.
pub fn plan(land: Land, from: Station, move: Move) -> Piece? {
  claim if result is some(piece) { piece.from == from and piece.suits_a_cart(land) }

  if move == move_count - 1 { return plan_spiral(land, from) }
  if move >= road_count { return plan_span(land, from, move - road_count + 2) }
  plan_road(land, from, Int(move) / level_count - 2, Int(move) % level_count - top_level)
}

fn plan_road(land: Land, from: Station, turn: Turn, level: Level) -> Piece? {
  claim if result is some(piece) { piece.from == from and piece.suits_a_cart(land) } by {
    cases turned(from.heading, turn)
  }

  heading = turned(from.heading, turn)
  to = Station { peg: try from.peg.ahead(heading, 1), heading, level }
  meters = Int(stride(heading).meters)
  if not can_join(land, from, to, meters) or not keeps_to_the_ground(land, from, to) { return none }

  earthworks = meters * earthworks_percent(land, to) / 100
  Piece { from, to, kind: :road, strides: 1, price: meters + earthworks + turn * turn * bend_price }
}

// What the digging adds to a road's price. A cutting that's twice as deep is also twice as wide,
// and a ledge on a hillside grows with the slope in the same way.
fn earthworks_percent(land: Land, at: Station) -> Int {
  at.level * at.level * 3 + land.squared_slope(at.peg) / 6
}

fn plan_span(land: Land, from: Station, strides: Strides) -> Piece? {
  claim if result is some(piece) { piece.from == from and piece.suits_a_cart(land) }

  if from.level != 0 { return none }
  to = Station { ..from, peg: try from.peg.ahead(from.heading, strides) }
  meters = Int(stride(from.heading).meters) * strides
  if not can_join(land, from, to, meters) { return none }

  proof grid.strides_are_no_shorter(from.peg, to.peg, from.heading, strides)
  (kind, price) = try price_span(land, from, to, strides)
  span = Piece { from, to, kind, strides, price }
  if kind != :bridge and crosses_water(span, land) { none } else { span }
}

// This is the last resort, which gives even a summit its price.
fn plan_spiral(land: Land, from: Station) -> Piece? {
  claim if result is some(piece) { piece.from == from and piece.suits_a_cart(land) }

  if from.level != 0 { return none }
  to = Station { ..from, peg: try from.peg.ahead(from.heading, spiral_strides) }
  straight = Int(stride(from.heading).meters) * spiral_strides
  run_lacking = run_needed(land, from, to) - straight * 10
  if run_lacking <= 0 or not land.is_dry(to.peg) { return none }

  proof grid.strides_are_no_shorter(from.peg, to.peg, from.heading, spiral_strides)
  loops = run_lacking.ceil_div(loop_meters * 10)
  price = (straight + loops * loop_meters) * spiral_price_per_meter
  spiral = Piece { from, to, kind: :spiral, strides: spiral_strides, loops: u8(loops), price }
  if is_on_the_map(spiral) and not crosses_water(spiral, land) { spiral } else { none }
}

fn can_join(land: Land, from: Station, to: Station, meters: Int) -> Bool {
  spec needed = run_needed(land, from, to)
  claim if result { needed * needed <= meters * meters * 100 }

  run_needed(land, from, to) <= meters * 10 and land.is_dry(to.peg)
}

// The decimeters that it takes to climb from one station to the other, and to round the corner.
pub fn run_needed(land: Land, from: Station, to: Station) -> Int {
  (to.height(land) - from.height(land)).abs() * run_per_rise + corner_cut(from.heading, to.heading)
}

// A slanting stride passes between two pegs, and mustn't hop over a river or a ridge there.
fn keeps_to_the_ground(land: Land, from: Station, to: Station) -> Bool {
  (a, b) = (from.peg, to.peg)
  (half_x, half_y) = ((b.x - a.x) / 2, (b.y - a.y) / 2)
  one_side = land.height(Peg { x: a.x + half_x, y: b.y - half_y })
  other_side = land.height(Peg { x: b.x - half_x, y: a.y + half_y })
  gap = (from.height(land) + to.height(land) - one_side - other_side) / 2
  land.is_dry(a) and one_side >= 0 and other_side >= 0 and gap.abs() <= deepest_earthworks
}

// A span has to be in the air at every peg that it passes, or else underground at every one. A
// bridge has a pier at each.
fn price_span(land: Land, from: Station, to: Station, strides: Strides) -> (Kind, Int)? {
  proved require from.peg.ahead(from.heading, strides) is not none
  spec run = stride(from.heading).meters * strides
  claim if catalog.is_buried(land, from, to, strides, strides) {
    result is some((:tunnel, price)) and price == 6 * run
  } else if catalog.is_aloft(land, from, to, strides, strides) {
    result is some((:bridge, price))
      and price == 4 * run + 8 * catalog.pier_meters(land, from, to, strides, strides)
  } else {
    result is none
  }

  rise = to.height(land) - from.height(land)
  var is_aloft = true, is_buried = true, pier_meters = 0
  for passed in 1..strides {
    invariant is_aloft == catalog.is_aloft(land, from, to, strides, passed)
    invariant is_buried == catalog.is_buried(land, from, to, strides, passed)
    invariant pier_meters == catalog.pier_meters(land, from, to, strides, passed)
    invariant is_aloft or is_buried

    prove from.peg.ahead(from.heading, passed) is not none by { cases from.heading }
    ground = land.height(try from.peg.ahead(from.heading, passed))
    gap = from.height(land) + rise * passed / strides - ground
    is_aloft = is_aloft and (gap >= clearance or ground < 0)
    is_buried = is_buried and gap <= -clearance
    if not is_aloft and not is_buried { return none }
    pier_meters += gap.abs() / 10
  }

  meters = Int(stride(from.heading).meters) * strides
  if is_buried { return (:tunnel, meters * tunnel_price_per_meter) }
  (:bridge, meters * deck_price_per_meter + pier_meters * pier_price_per_meter)
}
