import ../rules/grid { Peg }
import ../world/places { place_of }

test "the map is centered, and zooming keeps the place that's under the pointer" {
  var port = Viewport { width: 1320, height: 1000 }
  expect (port.place_under(660, 500) - vec2(63.5, 47.5)).length() < 0.01
  port.follow(Motion { x: 325, y: 425, scale: 3 })
  expect (port.place_under(325, 425) - vec2(30, 40)).length() < 0.01
  expect (port.camera().size.x - 44).abs() < 0.01
}

test "any peg can be brought into view, and the view only moves if it has to" (
  first: Peg,
  second: Peg,
  width: u8,
  height: u8,
) {
  var port = Viewport { width: 100.0 + F64(width) * 8.0, height: 100.0 + F64(height) * 4.0 }
  port.follow(Motion { x: 0, y: 0, scale: each(1.0, 1.5, closest_zoom) })
  for place in [place_of(first), place_of(second)] {
    port.bring_into_view(place)
    seen = port.camera()
    room = (place - seen.top_left).min(seen.top_left + seen.size - place)
    expect min(room.x, room.y) > 1.99

    port.bring_into_view(seen.top_left + seen.size * 0.3)
    expect (port.camera().top_left - seen.top_left).length() < 0.01
  }
}

test "names are 12 pixels or more, and are given at least that much room, at any size and zoom" (
  width: u8,
  height: u8,
  zoom: u8,
) {
  var port = Viewport { width: 100.0 + F64(width) * 8.0, height: 100.0 + F64(height) * 4.0 }
  port.follow(Motion { x: 0, y: 0, scale: 1.0 + F64(zoom) / 80.0 })
  room = F64(port.em() / port.camera().size.x) * port.width
  expect port.type_size() >= 12.0 and 0.999 < room / port.type_size() < 1.25
}
