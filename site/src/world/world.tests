import shading { vec2 }
import ../rules/islands { island, town }

fn three_farms() -> World {
  var scene = World { seed: 0, map: Sheet(County(island(18, 9, peg => 50 + peg.y), town, 1000)) }
  for place in [vec2(9, 7), vec2(15, 1), vec2(5, 4)] { scene.place_farm(place) }
  finish(edit scene)
  scene
}

fn finish(edit scene: World) {
  while scene.map.is_busy() or scene.rival?.is_busy() == true { scene.step(0.1) }
}

fn rival_columns(scene: World) -> List<Int> {
  scene.rival?.county.farms.map(farm => Int(farm.peg.x)) else []
}

test "each order arranges the farms as it says" {
  var scene = three_farms()
  (order, columns) = each(
    (Order.reversed, [5, 15, 9]),
    (Order.nearest_first, [5, 9, 15]),
    (Order.highest_first, [9, 5, 15]),
  )
  scene.compare(order, 0)
  expect rival_columns(scene) == columns
  scene.compare(:shuffled, 1)
  expect rival_columns(scene).sorted() == [5, 9, 15]
}

test "another order builds other roads, and the same order builds the same ones" {
  var scene = three_farms()
  ours = copy scene.map.county.roads
  scene.compare(:reversed, 0)
  finish(edit scene)
  expect scene.map.county.roads == ours and scene.rival?.county.spent != scene.map.county.spent

  scene.move_rival_farm(2, 0)
  scene.move_rival_farm(1, 2)
  finish(edit scene)
  expect scene.rival?.county.roads == ours
}

test "a new farm and a grant go to both maps, and sculpting ends the comparison" {
  var scene = three_farms()
  scene.compare(:reversed, 0)
  scene.place_farm(vec2(13, 5))
  scene.grant()
  expect rival_columns(scene) == [5, 15, 9, 13] and scene.rival?.county.budget == 6000
  scene.step(0.1, Brush { at: vec2(9, 4), effect: :raise })
  expect scene.rival is none
}

test "a farm needs dry land, and three pegs between it and the town or a neighbor" {
  var scene = three_farms()
  expect scene.place_farm(vec2(-1, 4)) fails Refusal.off_the_map
  expect scene.place_farm(vec2(18, 4)) fails Refusal.in_the_lake
  expect scene.place_farm(each(vec2(9, 7), vec2(11, 5), vec2(3, 1))) fails Refusal.too_close
  expect scene.place_farm(vec2(12.4, 6.6)) succeeds
  expect scene.map.county.farms.size == 4 and scene.map.county.farms[3].peg == Peg { x: 12, y: 7 }
}
