// The line down the middle of a road, with its corners rounded, as short straight strokes.
import shading { Vec2, mix }
import ../rules/pieces { Kind, Piece }
import ./places { place_of, stride_of }

// `start` is the distance along the road, and `piece` is a position in the road's list of pieces.
// `level` is that of a station, and changes gradually from one to the next.
pub data Stroke {
  from: Vec2,
  to: Vec2,
  start: F32,
  kind: Kind,
  level: F32,
  piece: u32,
  is_spiral: Bool,
}

pub fn Stroke.length(self) -> F32 { (@to - @from).length() }

pub fn Stroke.direction(self) -> Vec2 { (@to - @from).normalize_or_zero() }

pub type Centerline {
  pub readonly strokes: List<Stroke> = [],
  pub readonly length: F32 = 0,
  end: Vec2,
}

const strokes_per_corner = 4

// A corner is rounded from halfway along one stride to halfway along the next. So a line begins on
// the road that it leaves, and curves away from it.
pub fn Centerline.of(pieces: [Piece]) -> Centerline {
  first = pieces.first() else return Centerline { end: Vec2.zero() }
  var line = Centerline { end: place_of(first.from.peg) - stride_of(first.from.heading) / 2 }
  for k, piece in pieces {
    line.round_corner(piece, k)
    end = place_of(piece.to.peg)
    if piece.strides > 1 {
      line.extend(
        end - stride_of(piece.to.heading) / 2,
        k,
        kind: piece.kind,
        is_spiral: piece.loops > 0,
      )
    }

    if k == pieces.size - 1 { line.extend(end, k) }
  }

  line
}

fn Centerline.round_corner(edit self, piece: Piece, k: Size) {
  (entry, corner) = (@end, place_of(piece.from.peg))
  exit = corner + stride_of(piece.to.heading) / 2
  for part in 1..=strokes_per_corner {
    t = F32(part) / strokes_per_corner
    level = mix(@strokes.last()?.level else 0, F32(piece.from.level), 0.5)
    @extend(entry.mix(corner, t).mix(corner.mix(exit, t), t), k, level: level)
  }
}

fn Centerline.extend(
  edit self,
  to: Vec2,
  piece: Size,
  kind: Kind = :road,
  level: F32 = 0,
  is_spiral: Bool = false,
) {
  stroke = Stroke { from: @end, to, start: @length, kind, level, piece: u32(piece), is_spiral }
  @length += stroke.length()
  @end = to
  @strokes.push(stroke)
}

// The stroke that's so far along the line, cut off there. It's none before the line begins.
pub fn Centerline.stroke_at(self, distance: F32) -> Stroke? {
  stroke = try @strokes.get(@strokes.partition_point(each => each.start < distance) - 1)
  Stroke {
    ..stroke,
    to: stroke.from + stroke.direction() * min(distance - stroke.start, stroke.length()),
  }
}

pub fn Centerline.up_to(self, distance: F32) -> List<Stroke> {
  tip = @stroke_at(distance) else return []
  @strokes.filter(stroke => stroke.start < tip.start) + [tip]
}
