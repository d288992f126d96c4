const facing_east = Station { peg: Peg { x: 10, y: 10 }, heading: 0, level: 0 }

fn ramp(decimeters_per_peg: Int) -> Land { Land.shaped_by(peg => peg.x * decimeters_per_peg) }

// A plain that's crossed from north to south by three columns of another height.
fn plain_with_strip(height: Int) -> Land {
  Land.shaped_by(peg => if 11 <= peg.x <= 13 { height } else { 100 })
}

test "a road may climb or fall by 1 in 16, and no more" {
  from = Station { ..facing_east, heading: each(0, 8) }
  expect plan_road(ramp(12), from, 0, 0)?.price == 20 + 1
  expect plan_road(ramp(13), from, 0, 0) is none
}

// The slope is 30%, whose square over 6 adds 150%. The cutting adds 3% times its level squared.
test "a cutting eases a slope that's too steep, and a deep one costs more" {
  expect plan_road(ramp(60), facing_east, 0, -1) is none
  expect plan_road(ramp(60), facing_east, 0, -2)?.price == 20 + 30 + 2
  expect plan_road(ramp(60), Station { ..facing_east, level: -1 }, 0, -3)?.price == 20 + 30 + 5
}

test "a level road costs more along a steep hillside" {
  facing_south = Station { ..facing_east, heading: 4 }
  expect plan_road(ramp(60), facing_south, 0, 0)?.price == 20 + 30
  expect plan_road(ramp(120), facing_south, 0, 0)?.price == 20 + 120
}

test "a sharp bend costs more than a slight one" {
  expect plan_road(ramp(0), facing_east, 1, 0)?.price == 44 + 2
  expect plan_road(ramp(0), facing_east, -2, 0)?.price == 28 + 8
}

test "a gorge is bridged and a ridge is tunneled" {
  bridge = plan_span(plain_with_strip(70), facing_east, 4)
  tunnel = plan_span(plain_with_strip(130), facing_east, 4)
  expect bridge?.kind == :bridge and bridge?.price == 80 * 4 + 3 * 3 * 8
  expect tunnel?.kind == :tunnel and tunnel?.price == 80 * 6
}

test "a span can't graze the ground, or start from a bank" {
  expect plan_span(plain_with_strip(each(71, 129)), facing_east, 4) is none
  expect plan_span(plain_with_strip(0), facing_east, 5) is none
  expect plan_span(plain_with_strip(0), Station { ..facing_east, level: 1 }, 4) is none
}

test "only a bridge crosses a river, however narrow and whichever way it runs" {
  slant = each(0, 1)
  land = Land.shaped_by(peg => if peg.x + (peg.y - 10) * slant == 11 { -1 } else { 0 })
  var kinds = Set<Kind>()
  for move in 0..move_count {
    piece = plan(land, facing_east, move) else continue
    if piece.to.peg.x + (piece.to.peg.y - 10) * slant >= 11 { kinds.add(piece.kind) }
  }

  expect kinds == Set.of([Kind.bridge])
}

test "a spiral can't cross open water to a high bank" {
  land = Land.shaped_by(peg => if peg.x <= 10 { 10 } else if peg.x <= 12 { -100 } else { 400 })
  expect plan_spiral(land, facing_east) is none
}

test "a slanting tunnel or spiral can't slip over a river that runs between its pegs" {
  (from, river) = (Station { ..facing_east, heading: each(1, 15) }, each(11, 13))
  for depth in [0, 1] {
    ridge =
      Land.shaped_by(peg => if peg.x == river { -depth } else if peg.x == 12 { 90 } else { 0 })
    cliff =
      Land.shaped_by(peg => if peg.x == river { -depth } else if peg.x > 11 { 400 } else { 0 })
    expect (plan_span(ridge, from, 2) is none) == (depth > 0)
    expect (plan_spiral(cliff, from) is none) == (depth > 0)
  }
}

test "a spiral's loops, which lie to its right, can't swing out over the lake" {
  shore = each(8, 12)
  land = Land.shaped_by(peg => if peg.y == shore { -1 } else if peg.x > 10 { 400 } else { 10 })
  expect (plan_spiral(land, facing_east) is none) == (shore == 12)
}

test "nor can a spiral's loops swing out past the edge of the map" {
  land = Land.shaped_by(peg => if peg.x > 10 { 400 } else { 10 })
  y = each(0, 92, 93, 95)
  from = Station { ..facing_east, peg: Peg { x: 10, y } }
  expect (plan_spiral(land, from) is none) == (y > 92)
}

test "nothing leads off the map" {
  corner = Station { peg: Peg { x: 0, y: 0 }, heading: 10, level: 0 }
  land = ramp(0)
  for move in 0..move_count { expect plan(land, corner, move) is none }
}

test "a slanting stride can't hop over a thin ridge" {
  land = Land.shaped_by(peg => if peg.x == 11 { 900 } else { 0 })
  expect plan_road(land, facing_east, each(-1, 1), 0) is none
}

// A rise of 20 meters needs a run of 320, and three strides only give 60.
test "a spiral has just enough loops for its height" {
  spiral = plan_spiral(plain_with_strip(300), facing_east)
  expect spiral?.loops == 2 and spiral?.meters() == 60 + 2 * 157 and spiral?.price == 3740
  expect plan_spiral(plain_with_strip(130), facing_east) is none
  expect plan_spiral(plain_with_strip(-100), facing_east) is none
}
