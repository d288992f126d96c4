expect Peg.at(127, 95) == Peg { x: 127, y: 95 }
expect Peg.at(128, 0) is none and Peg.at(0, -1) is none
expect Peg { x: 10, y: 10 }.ahead(7, 3) == Peg { x: 4, y: 13 }

test "a stride's length is its real one, rounded down" {
  way = stride(each(0..16))
  real = F64(way.x * way.x + way.y * way.y).sqrt() * 20.0
  expect F64(way.meters) == real.floor()
}

test "the headings go clockwise, each within five degrees of a point of the compass" {
  heading = each(0..16)
  way = stride(heading)
  degrees = F64(way.y).atan2(F64(way.x)) * 57.29578 + if way.y < 0 { 360.0 } else { 0.0 }
  expect (degrees - F64(heading) * 22.5).abs() < 5.0
}
