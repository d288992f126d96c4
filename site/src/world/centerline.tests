import shading { vec2 }
import ../rules/grid { Heading, Peg, Turn, corner_cut, turned }
import ../rules/land { Land }
import ../rules/pieces { move_count, plan }
import ../rules/stations { Station }

// A bridge runs east from (2, 2) to (6, 2), and a road then bears right to (7, 3).
fn bridge_and_bend() -> Centerline {
  west = Station { peg: Peg { x: 2, y: 2 }, heading: 0, level: 0 }
  east = Station { ..west, peg: Peg { x: 6, y: 2 } }
  farm = Station { peg: Peg { x: 7, y: 3 }, heading: 2, level: 0 }
  Centerline.of([
    Piece { from: west, to: east, kind: :bridge, strides: 4, price: 1 },
    Piece { from: east, to: farm, kind: :road, strides: 1, price: 1 },
  ])
}

test "a line is unbroken and smooth, and ends at its farm" {
  segments = bridge_and_bend().segments
  expect segments.last()?.to == vec2(7, 3)
  for k in 1..segments.size {
    expect segments[k].from == segments[k - 1].to
    expect segments[k].direction().dot(segments[k - 1].direction()) > 0.96
  }
}

test "part of a line stops at the right place, even halfway over a bridge" {
  line = bridge_and_bend()
  tip = line.up_to(2.5).last()
  expect tip?.to == vec2(4, 2) and tip?.kind == :bridge
  expect line.up_to(0).is_empty() and line.up_to(99).size == line.segments.size
}

expect Centerline.of([]).up_to(1).is_empty()

// A road of one stride for each turn.
fn winding_road(start: Peg, heading: Heading, turns: [Turn]) -> List<Piece> {
  var road = List<Piece>(), from = Station { peg: start, heading, level: 0 }
  for turn in turns {
    onward = turned(from.heading, turn)
    peg = from.peg.ahead(onward, 1) else panic("the road runs off the map")
    to = Station { peg, heading: onward, level: 0 }
    road.push(Piece { from, to, kind: :road, strides: 1, price: 1 })
    from = to
  }

  road
}

// The radius of the tightest bend, in meters. Two segments that meet are taken for chords of one
// circle, both as short as the shorter, so a long straight can't hide a kink.
fn tightest_radius(line: Centerline) -> F32 {
  var tightest: F32 = 1_000_000
  for k in 1..line.segments.size {
    (before, after) = (line.segments[k - 1], line.segments[k])
    expect after.from == before.to and after.start == before.start + before.length()
    swerve = max((after.direction() - before.direction()).length(), 0.000001)
    tightest = min(tightest, min(before.length(), after.length()) * 20 / swerve)
  }

  tightest
}

// A corner only touches the ones on either side of it, so these are all the shapes that there are.
// Floats are coarsest in the south-east.
test "no line bends more tightly than 24 m, for any heading and any two turns in a row" {
  start = each(Peg { x: 4, y: 4 }, Peg { x: 123, y: 91 })
  road = winding_road(start, each(0..16), [each(-2..3), each(-2..3)])
  expect tightest_radius(Centerline.of(road)) >= 24
}

test "nor does a line bend more tightly on its way onto a bridge, or off it" {
  approach = winding_road(Peg { x: 60, y: 45 }, each(0..16), [each(-2..3)])
  (from, strides) = (approach[0].to, each(u8(2), 12))
  to = Station { ..from, peg: from.peg.ahead(from.heading, strides) else panic("there's room") }
  bridge = Piece { from, to, kind: :bridge, strides, price: 1 }
  road = approach + [bridge] + winding_road(to.peg, to.heading, [each(-2..3)])
  expect tightest_radius(Centerline.of(road)) >= 24
}

// The arc begins 10 m before the peg, and 10 m over the tangent of 22.5 degrees is 24.14 m.
test "the sharpest corner is the arc that the rule about headings supposes" {
  line = Centerline.of(winding_road(Peg { x: 4, y: 4 }, 0, [2]))
  expect (tightest_radius(line) - 24.14).abs() < 0.01
}

// That's where a branch begins, so it leaves its road without a gap or a kink.
test "a line passes through the middle of every stride, on that stride's heading" {
  road = winding_road(Peg { x: 9, y: 9 }, each(0..16), [each(-2..3), each(-2..3)])
  segments = Centerline.of(road).segments
  for station in [road[0].from, road[0].to, road[1].to] {
    way = stride_of(station.heading)
    middle = place_of(station.peg) - way / 2
    expect segments.any(segment => {
      (segment.from - middle).length() < 0.001
        and segment.direction().dot(way.normalize_or_zero()) > 0.99
    })
  }
}

// How much longer the last piece makes a road's line, in decimeters.
fn run_of_last(road: [Piece]) -> F32 {
  (Centerline.of(road).length - Centerline.of(road[..road.size - 1]).length) * 200
}

test "a corner takes no more off a line than the gradient rule allows for, nor much less" {
  start = each(Peg { x: 4, y: 4 }, Peg { x: 123, y: 91 })
  road = winding_road(start, each(0..16), [each(-2..3), each(-2..3)])
  cut = stride_of(road[1].to.heading).length() * 200 - run_of_last(road)
  expect -0.01 < F32(corner_cut(road[1].from.heading, road[1].to.heading)) - cut < 2
}

// All the land is so much higher than the one peg that the piece leaves from.
test "every stride that's offered adds 16 times its rise or fall to the line that's drawn" {
  set_time_limit(120s)
  rise = each(-30..31)
  for heading in 0..16 {
    approach = winding_road(Peg { x: 9, y: 9 }, heading, [0])
    from = approach[0].to
    country = Land.shaped_by(peg => if peg == from.peg { 100 } else { 100 + rise })
    offered = List.filled_by(move_count, move => plan(country, from, u8(move)))
    roads = offered.filter_map(piece => piece).filter(piece => piece.kind == :road)
    expect not roads.is_empty()
    for piece in roads {
      climb = (piece.to.height(country) - from.height(country)).abs()
      expect run_of_last(approach + [piece]) >= F32(climb * 16)
    }
  }
}
