test "the map is centered, and zooming keeps the place that's under the pointer" {
  var port = Viewport { width: 1320, height: 1000 }
  expect (port.place_under(660, 500) - vec2(63.5, 47.5)).length() < 0.01
  port.follow(Motion { x: 325, y: 425, scale: 3 })
  expect (port.place_under(325, 425) - vec2(30, 40)).length() < 0.01
  expect (port.camera().size.x - 44).abs() < 0.01
}
