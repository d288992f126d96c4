import shading { Vec2, direction }
import ../world/places { map_size, peg_near, place_of, stride_of }
import ./stations { Station }

// It's a spiral if it has loops, and otherwise a tunnel.
fn piece_from(start: Peg, heading: grid.Heading, strides: pieces.Strides, loops: u8) -> Piece? {
  from = Station { peg: start, heading, level: 0 }
  to = Station { ..from, peg: try start.ahead(heading, strides) }
  Piece { from, to, kind: if loops > 0 { :spiral } else { :tunnel }, strides, loops, price: 1 }
}

fn inland_piece(heading: grid.Heading, strides: pieces.Strides, loops: u8) -> Piece {
  piece_from(Peg { x: 60, y: 45 }, heading, strides, loops) else panic("there's room")
}

fn covers(piece: Piece, place: Vec2) -> Bool {
  peg_near(place) is some(peg) and passes_over(piece, peg)
}

test "a piece passes over the nearest peg to every point on its line, and few others" {
  (heading, strides) = (each(0..16), each(u8(1), 2, 12))
  piece = inland_piece(heading, strides, 0)
  for k in 0..=100 {
    expect covers(piece, place_of(piece.from.peg).mix(place_of(piece.to.peg), F32(k) / 100))
  }

  expect pegs_under(piece).size == 1 + Int(strides) * if heading % 4 == 0 { 1 } else { 3 }
}

test "a spiral passes over the nearest peg to every point on its loops, and nothing to its left" {
  piece = inland_piece(each(0..16), 3, 2)
  middle = place_of(piece.from.peg).mix(place_of(piece.to.peg), 0.5)
  right = stride_of(piece.to.heading).normalize_or_zero().perpendicular()
  for k in 0..63 {
    expect covers(piece, middle + (right + direction(F32(k) / 10)) * 1.25)
  }

  expect not covers(piece, middle - right * 1.5) and not covers(piece, middle + right * 4)
}

// A stride's length is rounded down, so within half a meter of the edge it may go either way.
test "a spiral is on the map just if its loops are, from every peg and on every heading" {
  heading = each(0..16)
  right = stride_of(heading).normalize_or_zero().perpendicular()
  for k in 0..grid.peg_count {
    piece = piece_from(Peg.numbered(k), heading, 3, 1) else continue
    center = place_of(piece.from.peg).mix(place_of(piece.to.peg), 0.5) + right * 1.25
    to_edge = center.min(map_size - center)
    meters_clear = (min(to_edge.x, to_edge.y) - 1.25) * 20
    expect if is_on_the_map(piece) { meters_clear > -0.5 } else { meters_clear < 0.5 }
  }
}
