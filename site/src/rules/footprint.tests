import shading { Vec2, direction }
import ../world/places { peg_near, place_of, stride_of }
import ./stations { Station }

fn tunnel(heading: grid.Heading, strides: pieces.Strides, loops: u8) -> Piece {
  from = Station { peg: Peg { x: 60, y: 45 }, heading, level: 0 }
  to = Station { ..from, peg: from.peg.ahead(heading, strides) else panic("there's room") }
  Piece { from, to, kind: :tunnel, strides, loops, price: 1 }
}

fn covers(piece: Piece, place: Vec2) -> Bool {
  peg_near(place) is some(peg) and passes_over(piece, peg)
}

test "a piece passes over the nearest peg to every point on its line, and few others" {
  (heading, strides) = (each(0..16), each(u8(1), 2, 12))
  piece = tunnel(heading, strides, 0)
  for k in 0..=100 {
    expect covers(piece, place_of(piece.from.peg).mix(place_of(piece.to.peg), F32(k) / 100))
  }

  expect pegs_under(piece).size == 1 + Int(strides) * if heading % 4 == 0 { 1 } else { 3 }
}

test "a spiral passes over the nearest peg to every point on its loops, and nothing to its left" {
  piece = tunnel(each(0..16), 3, 2)
  middle = place_of(piece.from.peg).mix(place_of(piece.to.peg), 0.5)
  right = stride_of(piece.to.heading).normalize_or_zero().perpendicular()
  for k in 0..63 {
    expect covers(piece, middle + (right + direction(F32(k) / 10)) * 1.25)
  }

  expect not covers(piece, middle - right * 1.5) and not covers(piece, middle + right * 4)
}
