test "all the rain reaches the lake, even from a hollow" {
  var heights = List.filled_by(peg_count, k => F64(Peg.numbered(k).x) * 10.0 - 5.0)
  heights[Peg { x: 50, y: 50 }.index()] = 1.0
  rain = Drainage.of(heights)
  expect rain.order.filter(k => heights[k] < 0.0).sum(k => rain.flow[k]) == peg_count
}

test "with no lake, the rain gathers at the lowest peg" {
  rain = Drainage.of(List.filled_by(peg_count, k => F64(k) + 1.0))
  expect rain.flow[0] == peg_count
}
