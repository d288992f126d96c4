// Which road is drawn over which, where two meet without a junction. A leg is the segments of one
// piece, and legs are numbered as the county's pieces are.
import shading { Vec2, mix, saturate }
import ../rules/land { Land }
import ../rules/pieces { Piece }
import ../rules/stations { StationIndex }
import ./centerline { Centerline, Segment, tower_radius }
import ./places { place_of, stride_of }

// In pegs. Two legs that are further apart than this can't overlap, however thick the pen is.
const widest_gap = 0.45

// This bounds the work for a file that heaps its roads in one place.
const most_meetings = 64

// The legs that leave the town all follow this one.
const town = -1

// The ground within `radius` of a line.
data Band { from: Vec2, to: Vec2, radius: F32 }

// It's all within `reach` of its middle. The heights are those of its piece's two ends.
data Leg {
  piece: Piece,
  follows: Int,
  heights: (F32, F32),
  bands: List<Band>,
  middle: Vec2,
  reach: F32,
  meetings: Size = 0,
}

// Where two legs come closest. The gap is negative if they overlap.
data Meeting { at: Vec2, gap: F32 }

// `above` has, for each leg, those that are drawn over it. A pair of legs has the earlier first.
pub type Crossings {
  pub readonly above: List<List<Size>> = [],
  legs: List<Leg> = [],
  ending_at: Map<StationIndex, Size> = Map(),
  junctions: Set<(Int, Int)> = Set(),
}

pub fn Crossings.new() -> Crossings { Crossings {} }

pub fn Crossings.add_road(edit self, pieces: [Piece], line: Centerline, country: Land) {
  var bands = List.filled(pieces.size, List<Band>()), found = Map<(Size, Size), Meeting>()
  for segment in line.segments { bands[segment.piece].extend(bands_of(segment)) }
  for k, piece in pieces {
    @add_leg(piece, bands[k], country)
    @meet_earlier_legs(edit found)
  }

  for (earlier, later), _ in found {
    if @is_later_on_top(earlier, later, found) {
      @above[earlier].push(later)
    } else {
      @above[later].push(earlier)
    }
  }
}

fn bands_of(segment: Segment) -> List<Band> {
  radius: F32 = if segment.kind == :bridge { 0.5 } else { 0.25 }
  line = Band { from: segment.from, to: segment.to, radius }
  tower = Band { from: segment.coil_center(), to: segment.coil_center(), radius: tower_radius }
  if segment.kind == :spiral { [line, tower] } else { [line] }
}

fn Crossings.add_leg(edit self, piece: Piece, bands: [Band], country: Land) {
  middle = bands[0].from.mix(place_of(piece.to.peg), 0.5)
  reaches =
    bands.map(band => max((band.from - middle).length(), (band.to - middle).length()) + band.radius)
  @legs.push(Leg {
    piece,
    follows: @ending_at.get(piece.from.index()) else town,
    heights: (F32(piece.from.height(country)), F32(piece.to.height(country))),
    bands,
    middle,
    reach: reaches.max() else 0,
  })

  @above.push([])
  @ending_at[piece.to.index()] = @legs.size - 1
}

// Two roads are a junction from where they fork until they first come apart. Any other meeting of
// the last leg is put in `found`.
fn Crossings.meet_earlier_legs(edit self, edit found: Map<(Size, Size), Meeting>) {
  later = @legs.size - 1
  for earlier in 0..later {
    (one, other) = (@legs[earlier], @legs[later])
    reach = one.reach + other.reach + widest_gap
    if max(one.meetings, other.meetings) >= most_meetings
        or (one.middle - other.middle).length_squared() > reach * reach {
      continue
    }

    meeting = one.meet(other)
    if meeting.gap > widest_gap { continue }
    if meeting.gap <= 0
        and (@are_joined(one.follows, later) or @are_joined(earlier, other.follows)) {
      @junctions.add((earlier, later))
    } else {
      found[(earlier, later)] = meeting
    }

    for leg in [earlier, later] { @legs[leg].meetings += 1 }
  }
}

fn Crossings.are_joined(self, one: Int, other: Int) -> Bool {
  (earlier, later) = (min(one, other), max(one, other))
  earlier == later
    or (earlier == town and @legs[later].follows == town)
    or @junctions.has((earlier, later))
}

// A crossing takes in a few legs of each road. They all go by the two that come closest, or roads
// that are nearly level would be woven together.
fn Crossings.is_later_on_top(
  self,
  earlier: Size,
  later: Size,
  found: Map<(Size, Size), Meeting>,
) -> Bool {
  var pair = (earlier, later)
  while closer_pair(pair, found) is some(closer) { pair = closer }

  // Roads that round the same peg are compared at the peg.
  (one, other) = (@legs[pair.0], @legs[pair.1])
  corner = one.piece.from.peg
  at = if corner == other.piece.from.peg { place_of(corner) } else { found[pair].at }
  @height_at(other, at) > @height_at(one, at) - 0.5
}

fn closer_pair(pair: (Size, Size), found: Map<(Size, Size), Meeting>) -> (Size, Size)? {
  for one in max(pair.0 - 1, 0)..=pair.0 + 1 {
    for other in pair.1 - 1..=pair.1 + 1 {
      next = (Size(one), Size(other))
      if found.get(next) is some(meeting) and meeting.gap < found[pair].gap - 0.001 { return next }
    }
  }

  none
}

// In decimeters. A leg begins half a stride before its piece does.
fn Crossings.height_at(self, leg: Leg, at: Vec2) -> F32 {
  is_before = (at - place_of(leg.piece.from.peg)).dot(stride_of(leg.piece.to.heading)) < 0
  on = if is_before and leg.follows != town { @legs[leg.follows] } else { leg }
  along = fraction_along(at, place_of(on.piece.from.peg), place_of(on.piece.to.peg))
  mix(on.heights.0, on.heights.1, along)
}

fn Leg.meet(self, other: Leg) -> Meeting {
  var closest = Meeting { at: @middle, gap: 99 }
  for ours in @bands {
    for theirs in other.bands {
      meeting = ours.meet(theirs)
      if meeting.gap < closest.gap { closest = meeting }
    }
  }

  closest
}

// Two lines are closest where they cross, or else at an end of one of them.
fn Band.meet(self, other: Band) -> Meeting {
  (way, other_way) = (@to - @from, other.to - other.from)
  slant = way.cross(other_way)
  crossing = if slant == 0 { 0 } else { saturate((other.from - @from).cross(other_way) / slant) }
  on_theirs = other.nearest_to(@from + way * crossing)
  var closest = Meeting { at: on_theirs, gap: 99 }
  for at in [on_theirs, other.from, other.to, other.nearest_to(@from), other.nearest_to(@to)] {
    gap = (at - @nearest_to(at)).length() - @radius - other.radius
    if gap < closest.gap { closest = Meeting { at, gap } }
  }

  closest
}

fn Band.nearest_to(self, at: Vec2) -> Vec2 { @from.mix(@to, fraction_along(at, @from, @to)) }

fn fraction_along(at: Vec2, from: Vec2, to: Vec2) -> F32 {
  saturate((at - from).dot(to - from) / max((to - from).length_squared(), 0.000001))
}
