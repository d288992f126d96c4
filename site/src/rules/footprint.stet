// The ground that a piece passes over. It can't be sculpted, and only a bridge's may be wet.
import ./grid { Peg, columns, rows, stride }
import ./land { Land }
import ./pieces { Piece }

// That's every peg within 15 m of the line between its ends, which takes in the two that a slanting
// stride passes between. A spiral's loops are on its right, and add a square of 70 m around them.
pub fn passes_over(piece: Piece, peg: Peg) -> Bool {
  way = stride(piece.to.heading)
  (x, y) = (peg.x - piece.from.peg.x, peg.y - piece.from.peg.y)

  // To get these three in meters, multiply by 400 and divide by the stride's length.
  (along, aside) = (x * way.x + y * way.y, y * way.x - x * way.y)
  length = (way.x * way.x + way.y * way.y) * piece.strides
  meters = Int(way.meters)
  if 0 <= along <= length and aside.abs() * 400 <= 15 * meters { return true }
  piece.loops > 0
    and (along * 400 - length * 200).abs() <= 35 * meters
    and 0 <= aside * 400 <= 60 * meters
}

pub spec fn is_over_dry_land(piece: Piece, land: Land) -> Bool {
  every peg: Peg {
    if passes_over(piece, peg) { land.is_dry(peg) }
  }
}

// A spiral's loops are a circle of 25 m, which touches the middle of its line on the right. No
// other piece strays from its line, so its ends keep it on the map.
pub fn is_on_the_map(piece: Piece) -> Bool {
  if piece.loops == 0 { return true }

  // The circle's center is in meters, multiplied by the stride's length.
  (way, a, b) = (stride(piece.to.heading), piece.from.peg, piece.to.peg)
  meters = Int(way.meters)
  (x, y) = ((a.x + b.x) * 10 * meters - way.y * 500, (a.y + b.y) * 10 * meters + way.x * 500)
  25 * meters <= x <= ((columns - 1) * 20 - 25) * meters
    and 25 * meters <= y <= ((rows - 1) * 20 - 25) * meters
}

// The corners of a box that has all the pegs that a piece passes over.
fn bounds(piece: Piece) -> (Peg, Peg) {
  proved require piece.is_straight()
  claim every peg: Peg {
    if passes_over(piece, peg) {
      result.0.x <= peg.x <= result.1.x and result.0.y <= peg.y <= result.1.y
    }
  } by {
    cases piece.to.heading
  }

  (a, b, margin) = (piece.from.peg, piece.to.peg, if piece.loops > 0 { 3 } else { 0 })
  (
    Peg { x: max(min(a.x, b.x) - margin, 0), y: max(min(a.y, b.y) - margin, 0) },
    Peg { x: min(max(a.x, b.x) + margin, columns - 1), y: min(max(a.y, b.y) + margin, rows - 1) },
  )
}

pub fn crosses_water(piece: Piece, land: Land) -> Bool {
  proved require piece.is_straight()
  claim result == not is_over_dry_land(piece, land)

  (first, last) = bounds(piece)
  for y in first.y..last.y + 1 {
    for x in first.x..last.x + 1 {
      if not land.is_dry(Peg { x, y }) and passes_over(piece, Peg { x, y }) { return true }
    }
  }

  false
}

pub fn pegs_under(piece: Piece) -> List<Peg> {
  proved require piece.is_straight()
  claim every peg: Peg { result.has(peg) == passes_over(piece, peg) }

  (first, last) = bounds(piece)
  var found = List<Peg>()
  for y in first.y..last.y + 1 {
    for x in first.x..last.x + 1 {
      invariant every peg: Peg {
        found.has(peg) == (passes_over(piece, peg) and (peg.y < y or (peg.y == y and peg.x < x)))
      }

      if passes_over(piece, Peg { x, y }) { found.push(Peg { x, y }) }
    }
  }

  found
}
