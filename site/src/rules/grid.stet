// The survey grid: its pegs, and the sixteen headings that lead from one peg to another.

pub const columns = 128
pub const rows = 96
pub const peg_count = columns * rows
pub const meters_between_pegs = 20

pub type Column = Int where 0 <= it < columns
pub type Row = Int where 0 <= it < rows
pub type PegIndex = Int where 0 <= it < peg_count

pub data Peg { x: Column, y: Row }

// This is none if the place is off the map.
pub fn Peg.at(x: Int, y: Int) -> Peg? { Peg { x: try Column.of(x), y: try Row.of(y) } }

// Pegs are numbered in rows, from the north-west corner.
pub fn Peg.index(self) -> PegIndex { @y * columns + @x }

pub fn Peg.numbered(index: PegIndex) -> Peg {
  claim result.index() == index

  Peg { x: index % columns, y: index / columns }
}

pub fn Peg.squared_distance(self, other: Peg) -> Int {
  (@x - other.x) * (@x - other.x) + (@y - other.y) * (@y - other.y)
}

// Headings are counted clockwise from east.
pub const heading_count = 16
pub type Heading = Int where 0 <= it < heading_count

type Offset = Int where -2 <= it <= 2

// The way to the next peg on a heading. Its length is rounded down, so that a gradient that's
// worked out from it is never gentler than the real one.
pub data Stride { x: Offset, y: Offset, meters: u8 }

pub table stride(heading: Heading) -> Stride {
  0    => Stride { x: 1, y: 0, meters: 20 }
  1    => Stride { x: 2, y: 1, meters: 44 }
  2    => Stride { x: 1, y: 1, meters: 28 }
  3    => Stride { x: 1, y: 2, meters: 44 }
  4    => Stride { x: 0, y: 1, meters: 20 }
  5    => Stride { x: -1, y: 2, meters: 44 }
  6    => Stride { x: -1, y: 1, meters: 28 }
  7    => Stride { x: -2, y: 1, meters: 44 }
  8    => Stride { x: -1, y: 0, meters: 20 }
  9    => Stride { x: -2, y: -1, meters: 44 }
  10   => Stride { x: -1, y: -1, meters: 28 }
  11   => Stride { x: -1, y: -2, meters: 44 }
  12   => Stride { x: 0, y: -1, meters: 20 }
  13   => Stride { x: 1, y: -2, meters: 44 }
  14   => Stride { x: 1, y: -1, meters: 28 }
  else => Stride { x: 2, y: -1, meters: 44 }
}

// The peg that's so many strides away, if it's on the map.
pub fn Peg.ahead(self, heading: Heading, strides: u8) -> Peg? {
  way = stride(heading)
  Peg.at(@x + way.x * strides, @y + way.y * strides)
}

// The radius of the tightest circle that a cart can drive, in meters.
pub const turning_radius = 24

// A corner is rounded by an arc that takes up half of the shorter stride. That arc's radius is the
// half stride over the tangent of half the angle, and this says so without dividing.
pub spec fn cart_can_turn(from: Heading, to: Heading) -> Bool {
  (a, b) = (stride(from), stride(to))
  square_meters = meters_between_pegs * meters_between_pegs
  dot = (a.x * b.x + a.y * b.y) * square_meters
  cross = (a.x * b.y - a.y * b.x).abs() * square_meters
  dot > 0 and min(a.meters, b.meters) / 2 * (a.meters * b.meters + dot) >= turning_radius * cross
}

// That arc is shorter than the corner, by at most this many decimeters. The odd headings have the
// long strides, and a turn between two of them is either 37 degrees or 53.
pub fn corner_cut(from: Heading, to: Heading) -> u8 {
  match ((to - from + heading_count) % heading_count, from % 4) {
    (0, _) => 0
    (1 | 15, _) => 4
    (_, 0 | 2) => 11
    (2, 1) | (14, 3) => 17
    else => 34
  }
}

// A change of heading. One to the right is positive.
pub type Turn = Int where -2 <= it <= 2

pub fn turned(heading: Heading, turn: Turn) -> Heading {
  claim cart_can_turn(heading, result)

  (heading + turn + heading_count) % heading_count
}

// The survey overlooks no turn that a cart could make.
pub proof fn every_turn_is_offered(from: Heading, to: Heading) {
  require cart_can_turn(from, to)

  claim any turn in -2..=2 { turned(from, turn) == to }
}

// A run of strides is at least as long as its rounded lengths add up to.
pub proof fn strides_are_no_shorter(from: Peg, to: Peg, heading: Heading, strides: u8) {
  require from.ahead(heading, strides) == to

  spec meters = stride(heading).meters * strides
  claim meters * meters <= from.squared_distance(to) * meters_between_pegs * meters_between_pegs
}
