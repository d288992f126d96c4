import shading { vec2 }
import ../country/brush { Effect }
import ../rules/grid { Peg }
import ../rules/islands { island, town }

fn run(edit sheet: Sheet, tenths: Int) {
  for _ in 0..tenths { sheet.step(0.1) }
}

test "a road takes time to build, and the next farm waits for it" {
  var sheet = Sheet(County(island(44, 4, _ => 50), town, 5000))
  sheet.add_farm("Far", Peg { x: 41, y: 1 })
  sheet.add_farm("Near", Peg { x: 9, y: 2 })
  run(edit sheet, 5)
  expect sheet.roads.is_empty() and sheet.is_busy()
  run(edit sheet, 15)
  expect sheet.roads.size == 1 and sheet.is_building()
  run(edit sheet, 20)
  expect sheet.roads.map(road => Int(road.farm)) == [0, 1] and not sheet.is_busy()
}

test "a branch adds to the traffic of the road that it leaves, as far as the junction" {
  var sheet = Sheet(County(island(12, 4, _ => 50), town, 5000))
  sheet.add_farm("Far", Peg { x: 7, y: 1 })
  sheet.add_farm("Near", Peg { x: 5, y: 2 })
  run(edit sheet, 20)
  expect sheet.roads[0].route.pieces.map(piece => sheet.traffic(piece)) == [2, 2, 2, 1, 1, 1]
}

test "a road is still finished, and the next farm answered, after the page has been open a week" {
  var sheet = Sheet(County(island(12, 4, _ => 50), town, 5000))
  sheet.step(7 * 24 * 3600)
  sheet.add_farm("Far", Peg { x: 7, y: 1 })
  sheet.add_farm("Near", Peg { x: 5, y: 2 })
  for _ in 0..120 { sheet.step(1.0 / 60.0) }
  expect sheet.roads.size == 2 and not sheet.is_busy()
}

// The strip is too steep to go straight up, and so narrow that the road is all corners.
test "a road that zigzags up a narrow strip is 16 times as long as it's high, as it's drawn" {
  country = island(23, 4, peg => peg.x * 27 / 2)
  farm = Peg { x: 21, y: 1 }
  var sheet = Sheet(County(country, town, 50_000))
  sheet.add_farm("Top", farm)
  while sheet.is_busy() { sheet.step(0.1) }

  // A line begins half a stride behind the town.
  road = sheet.roads[0]
  meters = (road.line.length - stride_of(road.route.start.heading).length() / 2) * 20
  expect meters * 10 / F32(country.height(farm) - country.height(town)) >= 16
}

test "digging still fades out toward the brush's rim, after the page has been open a week" {
  var sheet = Sheet(County(island(60, 60, _ => 50), town, 0))
  sheet.step(7 * 24 * 3600)
  for _ in 0..60 {
    sheet.sculpt(Brush { at: vec2(30, 30), effect: :lower }, 1.0 / 60.0)
  }

  expect 45 <= sheet.county.roads.land.height(Peg { x: 42, y: 34 }) < 50
}

type Doing = farm | sculpt(Effect)

fn after_doing(deeds: [(Doing, u8, u8)], idle_hours: u16) -> County {
  var sheet = Sheet(County(island(14, 10, peg => 50 + peg.y * peg.y), town, 400))
  sheet.step(F32(idle_hours) * 3600)
  for (deed, x, y) in deeds {
    peg = Peg { x: x % 14, y: y % 10 }
    match deed {
      :farm => sheet.add_farm("Farm", peg)
      :sculpt(effect) => for _ in 0..3 { sheet.sculpt(Brush { at: place_of(peg), effect }, 0.02) }
    }

    while sheet.is_busy() { sheet.step(0.1) }
  }

  sheet.county
}

test "the same deeds make the same land and roads, however long the page has been open" (
  deeds: [(Doing, u8, u8); 3],
  idle_hours: u16,
) {
  set_time_limit(120s)
  expect after_doing(deeds, idle_hours) == after_doing(deeds, 0)
}
