// The line down the middle of a road, with its corners rounded, as short straight segments.
import shading { Vec2, direction, mix }
import ../rules/grid { meters_between_pegs }
import ../rules/pieces { Kind, Piece, loop_radius }
import ../rules/route { is_drivable }
import ../rules/stations { Level }
import ./places { place_of, stride_of }

// `start` is the distance along the road, and `piece` is a position in the road's list of pieces.
// `level` is that of a station, and changes gradually from one to the next.
pub data Segment { from: Vec2, to: Vec2, start: F32, kind: Kind, level: F32, piece: u32 }

pub fn Segment.length(self) -> F32 { (@to - @from).length() }

pub fn Segment.direction(self) -> Vec2 { (@to - @from).normalize_or_zero() }

// A spiral's loops are on the right of its segment, and are drawn on a tower that's a little wider.
pub const coil_radius = F32(loop_radius) / meters_between_pegs
pub const tower_radius = coil_radius + 0.36

pub fn Segment.coil_center(self) -> Vec2 {
  @from.mix(@to, 0.5) + @direction().perpendicular() * coil_radius
}

pub type Centerline {
  pub readonly segments: List<Segment> = [],
  pub readonly length: F32 = 0,
  end: Vec2,
}

const segments_per_corner = 4

// A corner is rounded from halfway along one stride to halfway along the next. So a line begins on
// the road that it leaves, and curves away from it.
pub fn Centerline.of(pieces: [Piece]) -> Centerline {
  // The tests measure every corner that such pieces can make.
  proved require is_drivable(pieces)

  first = pieces.first() else return Centerline { end: Vec2.zero() }
  var line = Centerline { end: place_of(first.from.peg) - stride_of(first.from.heading) / 2 }
  for k, piece in pieces {
    line.round_corner(piece, k)
    end = place_of(piece.to.peg)
    if piece.strides > 1 {
      line.extend(end - stride_of(piece.to.heading) / 2, k, kind: piece.kind)
    }

    if k == pieces.size - 1 { line.extend(end, k) }
  }

  line
}

// The corner is the arc that `cart_can_turn` measures, which takes up half of the shorter stride.
// What's left of the longer one is straight.
fn Centerline.round_corner(edit self, piece: Piece, k: Size) {
  (before, after) = (stride_of(piece.from.heading) / 2, stride_of(piece.to.heading) / 2)
  (corner, reach) = (place_of(piece.from.peg), min(before.length(), after.length()))
  entry = corner - before * (reach / before.length())
  exit = corner + after * (reach / after.length())
  bend = before.cross(after).atan2(before.dot(after))

  if before.length() > reach { @ease_to(entry, k, piece.from.level) }
  for part in 1..=segments_per_corner {
    @ease_to(along_arc(entry, exit, bend, F32(part) / segments_per_corner), k, piece.from.level)
  }

  if after.length() > reach { @ease_to(corner + after, k, piece.from.level) }
}

// The place that's a fraction of the way along an arc, which turns through `bend` radians in all.
fn along_arc(entry: Vec2, exit: Vec2, bend: F32, fraction: F32) -> Vec2 {
  if bend == 0 { return entry.mix(exit, fraction) }

  chord = (exit - entry).rotate(direction((fraction - 1) * bend / 2))
  entry + chord * ((fraction * bend / 2).sin() / (bend / 2).sin())
}

fn Centerline.ease_to(edit self, to: Vec2, piece: Size, level: Level) {
  @extend(to, piece, level: mix(@segments.last()?.level else 0, F32(level), 0.5))
}

fn Centerline.extend(edit self, to: Vec2, piece: Size, kind: Kind = :road, level: F32 = 0) {
  segment = Segment { from: @end, to, start: @length, kind, level, piece: u32(piece) }
  @length += segment.length()
  @end = to
  @segments.push(segment)
}

// The segment that's so far along the line, cut off there. It's none before the line begins.
pub fn Centerline.segment_at(self, distance: F32) -> Segment? {
  segment = try @segments.get(@segments.partition_point(each => each.start < distance) - 1)
  Segment {
    ..segment,
    to: segment.from + segment.direction() * min(distance - segment.start, segment.length()),
  }
}

pub fn Centerline.up_to(self, distance: F32) -> List<Segment> {
  tip = @segment_at(distance) else return []
  @segments.filter(segment => segment.start < tip.start) + [tip]
}
