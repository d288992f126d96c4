import shading { vec2 }
import ../rules/islands { island, town }
import ./deeds { Deed, Setting, finish, stroke }
import ./ledger
import ./report { Report }
import ./verdict { Findings }

fn three_farms() -> World {
  var scene = World { seed: 0, map: Sheet(County(island(18, 9, peg => 50 + peg.y), town, 1000)) }
  for place in [vec2(9, 7), vec2(15, 1), vec2(5, 4)] { scene.place_farm(place) }
  finish(edit scene)
  scene
}

fn their_columns(scene: World) -> List<Int> {
  scene.theirs?.county.farms.map(farm => Int(farm.peg.x)) else []
}

test "each order arranges the farms as it says" {
  var scene = three_farms()
  (order, columns) = each(
    (Order.reversed, [5, 15, 9]),
    (Order.nearest_first, [5, 9, 15]),
    (Order.highest_first, [9, 5, 15]),
  )
  scene.compare(order, 0)
  expect their_columns(scene) == columns
  scene.compare(:shuffled, 1)
  expect their_columns(scene).sorted() == [5, 9, 15]
}

test "another order builds other roads, and the same order builds the same ones" {
  var scene = three_farms()
  ours = copy scene.map.county.roads
  scene.compare(:reversed, 0)
  finish(edit scene)
  expect scene.map.county.roads == ours and scene.theirs?.county.spent != scene.map.county.spent

  scene.move_their_farm(2, 0)
  scene.move_their_farm(1, 2)
  finish(edit scene)
  expect scene.theirs?.county.roads == ours
}

test "a new farm and a grant go to both maps, and sculpting ends the comparison" {
  var scene = three_farms()
  scene.compare(:reversed, 0)
  scene.place_farm(vec2(13, 5))
  scene.grant()
  expect their_columns(scene) == [5, 15, 9, 13] and scene.theirs?.county.budget == 6000
  stroke(edit scene, :raise, [vec2(9, 4)])
  expect scene.theirs is none and scene.afresh is none
}

test "a grant starts the other map again in the order that it has, and leaves mine standing" {
  var scene = three_farms()
  ours = copy scene.map.county.roads
  scene.compare(:reversed, 0)
  scene.move_their_farm(0, 1)
  finish(edit scene)
  scene.grant()
  expect their_columns(scene) == [15, 5, 9] and scene.theirs?.county.spent == 0
  expect scene.map.county.roads == ours and Findings.of(scene) is none
}

test "there's no verdict while my order is still being built afresh" {
  var scene = three_farms()
  scene.compare(:reversed, 0)
  finish(edit scene)
  scene.afresh = start_again(scene.map.county)
  expect Findings.of(scene) is none
  finish(edit scene)
  expect Findings.of(scene) is not none
}

test "a farm needs dry land, and three pegs between it and the town or a neighbor" {
  var scene = three_farms()
  expect scene.place_farm(vec2(-1, 4)) fails Refusal.off_the_map
  expect scene.place_farm(vec2(18, 4)) fails Refusal.in_the_lake
  expect scene.place_farm(each(vec2(9, 7), vec2(11, 5), vec2(3, 1))) fails Refusal.too_close
  expect scene.place_farm(vec2(12.4, 6.6)) succeeds
  expect scene.map.county.farms.size == 4 and scene.map.county.farms[3].peg == Peg { x: 12, y: 7 }
}

// Each of these does the same to my map, whether or not there's a comparison.
type AnyTimeDeed = Deed
  where it is :farm(_, _)
    | :grant
    | :press(_, _, _)
    | :go_back_and_undo
    | :compare(_, _)
    | :move(_, _)
    | :wait(_)

fn crowns_in(cell: Str) -> Int { cell.replace(",", "").to_int() else 0 }

// There isn't the money for both of the first two farms.
fn after(history: [Deed]) -> World {
  var scene = World { seed: 0, map: Sheet(County(island(9, 7, peg => 50 + peg.y), town, 200)) }
  for place in [vec2(7, 5), vec2(6, 1)] { scene.place_farm(place) }
  for deed in history { Setting { width: 9, depth: 7 }.play(edit scene, deed) }
  finish(edit scene)
  scene
}

test "whatever a person does, both maps come to rest, and their ledgers add up" (
  history: [AnyTimeDeed; 8],
) {
  set_time_limit(240s)
  scene = after(history)
  rows = ledger.entries(Report.of(scene.map), scene.theirs.map(other => Report.of(other)))
  expect rows.all(row => row.ours != "waiting" and row.theirs != "waiting")
  expect rows.all(row => row.theirs.is_empty() == (scene.theirs is none))
  expect rows.sum(row => crowns_in(row.ours)) == scene.map.county.spent
  expect rows.sum(row => crowns_in(row.theirs)) == (scene.theirs?.county.spent else 0)
}

fn verdict_on(scene: World) -> Text {
  Findings.of(scene)?.verdict() else panic("there's no verdict")
}

// Drags the other map's farms into the order that another county has them in.
fn arrange_as(edit scene: World, model: County) {
  for to, farm in model.farms {
    from = scene.theirs?.county.farms.find_where(other => other.peg == farm.peg)
    scene.move_their_farm(from else panic("the farm is in both"), to)
  }

  finish(edit scene)
}

// The same farms in a world that has had this land and this budget from the start.
fn without_a_past(shire: County) -> World {
  var map = Sheet(County(shire.roads.land, town, shire.budget))
  for farm in shire.farms { map.add_farm(farm.name, farm.peg) }
  World { seed: 0, map }
}

test "the verdict is the same as in a world with no past, and my own order costs the same" (
  before: [AnyTimeDeed; 4],
  during: [AnyTimeDeed; 4],
) {
  set_time_limit(240s)
  var scene = after([Deed.wait(40)] + before + [Deed.compare(:reversed, 0)] + during)
  if scene.theirs is none { scene.compare(:reversed, 0) }
  finish(edit scene)

  var fresh = without_a_past(scene.map.county)
  fresh.compare(:reversed, 0)
  arrange_as(edit fresh, scene.theirs?.county else panic("there's one map"))
  expect verdict_on(scene) == verdict_on(fresh)

  arrange_as(edit scene, fresh.map.county)
  expect verdict_on(scene) == "The two orders cost the same."
}

test "without sculpting or a grant, my order built afresh is my map, whenever I began comparing" (
  history: [AnyTimeDeed; 8],
) {
  set_time_limit(240s)
  scene = after(
    [Deed.compare(:reversed, 0)]
      + history.filter(deed => deed is not :grant | :press(_, _, _) | :go_back_and_undo)
  )
  expect scene.afresh?.roads == scene.map.county.roads
  expect Findings.of(scene) is some(found) and found.caveat() is none
}

test "comparing leaves my map and my money just as they would have been" (
  history: [AnyTimeDeed; 8],
) {
  set_time_limit(240s)
  one = after([Deed.compare(:reversed, 0)] + history).map.county
  other = after(history.filter(deed => deed is not :compare(_, _) | :move(_, _))).map.county
  expect one.roads == other.roads and one.farms == other.farms and one.budget == other.budget
}

// The roads cost 200 and 100. The second farm has taken half of the money before the last 50 come.
test "where a late grant changed which farms my map serves, both are named" {
  var scene = World { seed: 0, map: Sheet(County(island(14, 9, _ => 50), town, 150)) }
  for place in [vec2(11, 1), vec2(1, 6)] { scene.place_farm(place) }
  finish(edit scene)
  scene.map.grant(50)
  scene.compare(:reversed, 0)
  finish(edit scene)
  expect verdict_on(scene)
    == "Only your order serves Ravengarth, and only the other serves Thornfold."
  expect Findings.of(scene)?.caveat() is some(caveat)
    and caveat.ends_with(
      "spends 200 crowns. It serves Ravengarth, and your map doesn't. Your map serves Thornfold, and it doesn't."
    )
}
