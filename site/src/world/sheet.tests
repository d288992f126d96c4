import ../rules/grid { Peg }
import ../rules/islands { island, town }

fn run(edit sheet: Sheet, tenths: Int) {
  for _ in 0..tenths { sheet.step(0.1) }
}

test "a road takes time to build, and the next farm waits for it" {
  var sheet = Sheet(County(island(44, 4, _ => 50), town, 5000))
  sheet.add_farm("Far", Peg { x: 41, y: 1 })
  sheet.add_farm("Near", Peg { x: 9, y: 2 })
  run(edit sheet, 5)
  expect sheet.roads.is_empty() and sheet.is_busy()
  run(edit sheet, 15)
  expect sheet.roads.size == 1 and sheet.is_building()
  run(edit sheet, 20)
  expect sheet.roads.map(road => Int(road.farm)) == [0, 1] and not sheet.is_busy()
}

test "a branch adds to the traffic of the road that it leaves, as far as the junction" {
  var sheet = Sheet(County(island(12, 4, _ => 50), town, 5000))
  sheet.add_farm("Far", Peg { x: 7, y: 1 })
  sheet.add_farm("Near", Peg { x: 5, y: 2 })
  run(edit sheet, 20)
  expect sheet.roads[0].route.pieces.map(piece => sheet.traffic(piece)) == [2, 2, 2, 1, 1, 1]
}

test "a road is still finished, and the next farm answered, after the page has been open a week" {
  var sheet = Sheet(County(island(12, 4, _ => 50), town, 5000))
  sheet.step(7 * 24 * 3600)
  sheet.add_farm("Far", Peg { x: 7, y: 1 })
  sheet.add_farm("Near", Peg { x: 5, y: 2 })
  for _ in 0..120 { sheet.step(1.0 / 60.0) }
  expect sheet.roads.size == 2 and not sheet.is_busy()
}
