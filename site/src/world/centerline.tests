import shading { vec2 }
import ../rules/grid { Peg }
import ../rules/stations { Station }

// A bridge runs east from (2, 2) to (6, 2), and a road then bears right to (7, 3).
fn bridge_and_bend() -> Centerline {
  west = Station { peg: Peg { x: 2, y: 2 }, heading: 0, level: 0 }
  east = Station { ..west, peg: Peg { x: 6, y: 2 } }
  farm = Station { peg: Peg { x: 7, y: 3 }, heading: 2, level: 0 }
  Centerline.of([
    Piece { from: west, to: east, kind: :bridge, strides: 4, price: 1 },
    Piece { from: east, to: farm, kind: :road, strides: 1, price: 1 },
  ])
}

test "a line is unbroken and smooth, and ends at its farm" {
  strokes = bridge_and_bend().strokes
  expect strokes.last()?.to == vec2(7, 3)
  for k in 1..strokes.size {
    expect strokes[k].from == strokes[k - 1].to
    expect strokes[k].direction().dot(strokes[k - 1].direction()) > 0.96
  }
}

test "part of a line stops at the right place, even halfway over a bridge" {
  line = bridge_and_bend()
  tip = line.up_to(2.5).last()
  expect tip?.to == vec2(4, 2) and tip?.kind == :bridge
  expect line.up_to(0).is_empty() and line.up_to(99).size == line.strokes.size
}

expect Centerline.of([]).up_to(1).is_empty()
