// The pieces that roads are made of: which ones can be built, and what each costs.
import ./grid { Peg, Turn, cart_can_turn, meters_between_pegs, stride, turned }
import ./land { Land }
import ./stations { Level, Station, level_count }

// Money is in crowns. A plain road costs one for each meter.
pub type Price = Int where 1 <= it <= 1_000_000

const bend_price = 4
const earthworks_price = 9
const bridge_price_per_meter = 5
const tunnel_price_per_meter = 8

// A bridge has to clear the ground by this many decimeters, and a tunnel needs as much over it.
const clearance = 30
const deepest_earthworks = 100

pub type Kind = road | bridge | tunnel

const longest_span = 12
pub type Strides = u8 where 1 <= it <= longest_span

// The ways to go on from a station are numbered. A road goes one stride, with any turn and to any
// level. A span, which is a bridge or a tunnel, goes straight on for two strides or more.
const road_count = 5 * level_count
pub const move_count: u8 = road_count + longest_span - 1
pub type Move = u8 where it < move_count

pub data Piece { from: Station, to: Station, kind: Kind, strides: Strides, price: Price }

pub fn Piece.meters(self) -> Int { Int(stride(@to.heading).meters) * @strides }

// The piece rises or falls by no more than 1 in 10, which is a decimeter for each meter between its
// ends. Both sides are squared, to keep the distance exact.
pub spec fn Piece.is_gentle(self, land: Land) -> Bool {
  rise = @to.height(land) - @from.height(land)
  rise * rise <= @from.peg.squared_distance(@to.peg) * meters_between_pegs * meters_between_pegs
}

pub spec fn Piece.suits_a_cart(self, land: Land) -> Bool {
  @is_gentle(land)
    and cart_can_turn(@from.heading, @to.heading)
    and land.is_dry(@to.peg)
    and @from.peg.ahead(@to.heading, @strides) == @to.peg
}

// The piece that a move would build, or none if the land doesn't allow it.
pub fn plan(land: Land, from: Station, move: Move) -> Piece? {
  claim if result is some(piece) { piece.from == from and piece.suits_a_cart(land) }

  if move >= road_count { return plan_span(land, from, move - road_count + 2) }
  plan_road(land, from, Int(move) / level_count - 2, Int(move) % level_count - 2)
}

fn plan_road(land: Land, from: Station, turn: Turn, level: Level) -> Piece? {
  heading = turned(from.heading, turn)
  to = Station { peg: try from.peg.ahead(heading, 1), heading, level }
  meters = Int(stride(heading).meters)
  if not can_join(land, from, to, meters) or not keeps_to_the_ground(land, from, to) { return none }

  // A cutting that's twice as deep is also twice as wide.
  earthworks = level * level * earthworks_price * meters / 100
  Piece { from, to, kind: :road, strides: 1, price: meters + earthworks + turn * turn * bend_price }
}

fn plan_span(land: Land, from: Station, strides: Strides) -> Piece? {
  claim if result is some(piece) { piece.from == from and piece.suits_a_cart(land) }

  if from.level != 0 { return none }
  to = Station { ..from, peg: try from.peg.ahead(from.heading, strides) }
  meters = Int(stride(from.heading).meters) * strides
  if not can_join(land, from, to, meters) { return none }

  proof grid.strides_are_no_shorter(from.peg, to.peg, from.heading, strides)
  kind = try span_kind(land, from, to, strides)
  rate = if kind == :bridge { bridge_price_per_meter } else { tunnel_price_per_meter }
  Piece { from, to, kind, strides, price: meters * rate }
}

fn can_join(land: Land, from: Station, to: Station, meters: Int) -> Bool {
  spec rise = to.height(land) - from.height(land)
  claim if result { rise * rise <= meters * meters }

  (to.height(land) - from.height(land)).abs() <= meters and land.is_dry(to.peg)
}

// A slanting stride passes between two pegs, and mustn't hop over a river or a ridge there.
fn keeps_to_the_ground(land: Land, from: Station, to: Station) -> Bool {
  (a, b) = (from.peg, to.peg)
  (half_x, half_y) = ((b.x - a.x) / 2, (b.y - a.y) / 2)
  one_side = land.height(Peg { x: a.x + half_x, y: b.y - half_y })
  other_side = land.height(Peg { x: b.x - half_x, y: a.y + half_y })
  gap = (from.height(land) + to.height(land) - one_side - other_side) / 2
  one_side >= 0 and other_side >= 0 and gap.abs() <= deepest_earthworks
}

// A span has to be in the air at every peg that it passes, or else underground at every one.
fn span_kind(land: Land, from: Station, to: Station, strides: Strides) -> Kind? {
  rise = to.height(land) - from.height(land)
  var is_aloft = true, is_buried = true
  for passed in 1..strides {
    ground = land.height(try from.peg.ahead(from.heading, passed))
    deck = from.height(land) + rise * passed / strides
    is_aloft = is_aloft and (ground <= deck - clearance or ground < 0)
    is_buried = is_buried and ground >= deck + clearance
    if not is_aloft and not is_buried { return none }
  }

  if is_aloft { :bridge } else { :tunnel }
}
