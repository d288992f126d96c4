test "land is kept between the bed of the lake and the highest peak" {
  land = Land.shaped_by(peg => (peg.x - 10) * 100 + peg.y)
  expect land.height(Peg { x: 12, y: 7 }) == 207
  expect land.height(Peg { x: 0, y: 0 }) == -200
  expect land.height(Peg { x: 127, y: 0 }) == 5000
  expect land.is_dry(Peg { x: 10, y: 0 }) and not land.is_dry(Peg { x: 9, y: 95 })
}

test "a slope is as steep at the map's edge as in its middle" {
  land = Land.shaped_by(peg => peg.x * 6 + peg.y * 8)
  expect land.squared_slope(Peg { x: each(0, 50, 127), y: each(0, 50, 95) }) == 25
}
