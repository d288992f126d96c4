import shading { vec2 }
import ../rules/grid { Heading }
import ../rules/islands { island, town }
import ../rules/stations { Level }
import ./carts { cart_on }
import ./deeds { Deed, Setting, finish, stroke }
import ./drafts { market, route_by }
import ./lettering { labels_for }
import ./report { Report }

// There's a river and a ridge. Each of the two pillars takes a spiral, and there's only money for
// one of them.
fn rugged() -> World {
  country = island(13, 7, peg => match (peg.x, peg.y) {
    (3, _) => -50
    (6, _) => 300
    (11, 1) | (11, 5) => 1700
    else => 50 + peg.y
  })

  World.restored(7, Sheet(County(country, town, first_budget)))
}

fn settled() -> World {
  var scene = rugged()
  for place in [vec2(8, 3), vec2(11, 1), vec2(11, 5), vec2(1, 5)] { scene.place_farm(place) }
  finish(edit scene)
  scene
}

fn reopened(scene: World) -> World { SavedMap.read(SavedMap.of(scene, false).text()).open() }

test "roads come back finished, with their carts and their traffic, and a short farm is surveyed" {
  before = settled()
  var after = reopened(before)
  expect after.map.county.roads == before.map.county.roads and not after.map.is_building()
  expect after.map.roads.all(road => road.opens() <= after.map.time - 3.99)
  expect after.map.roads.any(road => cart_on(road, after.map.time) is not none)
  expect before.map.county.roads.pieces.all(
    piece => after.map.traffic(piece) == before.map.traffic(piece)
  )
  expect after.map.county.next_farm() == 2
  finish(edit after)
  expect Report.of(after.map).farms == Report.of(before.map).farms
  expect after.map.county.farms.map(farm => farm.is_refused()) == [false, false, true, false]
}

test "a map is blank when it comes back just if it was blank" {
  var scene = rugged()
  expect reopened(scene).map.is_blank()
  stroke(edit scene, :raise, List.filled(each(1, 144, 145), vec2(9, 4)), frame: 0.01)
  expect not reopened(scene).map.is_blank()
}

test "a file counts dabs and undos together, from 1 to 144 and round again" {
  var scene = rugged()
  expect SavedMap.of(scene, false).dabs == 0
  stroke(edit scene, :raise, List.filled(142, vec2(9, 4)), frame: 0.01)
  for dabs in [143, 144, 1] {
    if dabs == 144 { scene.undo() } else { stroke(edit scene, :raise, [vec2(9, 4)]) }
    expect SavedMap.of(scene, false).text().contains("\"dabs\":{dabs},")
    expect SavedMap.of(reopened(scene), false).dabs == dabs
  }
}

// A map comes back with no comparison and nothing to undo, so those are left out.
type KeptDeed = Deed
  where it is :farm(_, _) | :corner_farm(_) | :grant | :press(_, _, _) | :wait(_) | :settle

// The two corners are the pillars.
fn live_through(edit scene: World, history: [Deed]) {
  for deed in history {
    Setting { width: 13, depth: 7, frame: 0.02 }.play(edit scene, deed)
  }
}

// A survey begins again when a map comes back, so what follows waits for the answers each time.
test "a map that's kept at any moment comes back, and buys the roads that it would have" (
  before: [KeptDeed; 6],
  after: [KeptDeed; 3],
) {
  set_time_limit(240s)
  var one = rugged()
  live_through(edit one, before)
  var other = reopened(one)
  expect SavedMap.of(other, false) == SavedMap.of(one, false)
  for deed in [Deed.settle] + after[..] {
    live_through(edit one, [deed, :settle])
    live_through(edit other, [deed, :settle])
    expect other.map.county.roads == one.map.county.roads
    expect other.map.county.farms == one.map.county.farms
  }
}

fn reason_against(saved: SavedMap) -> Text {
  _ = SavedMap.read(saved.text()).open() catch fault { return fault.reason() }
  "It opens."
}

test "a map that breaks a rule is refused, and the reason names the rule" {
  saved = SavedMap.of(settled(), false)
  expect reason_against(SavedMap { ..saved, budget: 55_000 }) == "It opens."
  expect reason_against(SavedMap { ..saved, budget: 1000 }) == "It spends more than its budget."
  expect reason_against(SavedMap { ..saved, budget: each(45_000, 50_001) })
    == "Its budget isn't one that grants could have made."
  expect reason_against(SavedMap { ..saved, answered: 5 }) == "It isn't a whole map."
  expect reason_against(SavedMap { ..saved, answered: 3 })
    == "It has a road that no farm was waiting for."
  expect reason_against(SavedMap { ..saved, town: Peg { x: 3, y: 1 } })
    == "Its town is in the water."
  expect reason_against(SavedMap { ..saved, town: Peg { x: 0, y: 0 } })
    == "The road to Hawkside has a piece that's joined to nothing."
  expect reason_against(SavedMap { ..saved, farms: [Peg { x: 8, y: 4 }] + saved.farms[1..] })
    == "The road to Hawkside ends somewhere else."
  for neighbor in [town, saved.farms[1], Peg { x: 6, y: 1 }] {
    expect reason_against(SavedMap { ..saved, farms: saved.farms + [neighbor] })
      == "One of its farms is too close to a neighbor."
  }
}

test "text that isn't a whole map is refused" {
  whole = SavedMap.of(settled(), false).text()
  for text in ["", "\{}", "[]", "null", whole[..whole.size / 2], whole[..whole.size - 1]] {
    expect SavedMap.read(text) fails Fault.not_a_map
  }

  for (from, to) in [
    (`"heights":[50,`, `"heights":[`),
    (`"heights":[50,`, `"heights":[5001,`),
    (`"x":8,`, `"x":128,`),
    (`"price":`, `"price":-`),
    (`"seed":7`, `"seed":1e99`),
    (`"answered":4,`, ""),
  ] {
    expect SavedMap.read(whole.replace(from, to)) fails Fault.not_a_map
  }
}

// One road goes round and round, and then east past a row of farms, which all use it.
fn roundabout(laps: Int, farms: Int) -> SavedMap {
  steps: List<(Heading, Level)> =
    List.filled_by(laps * 8, k => (Heading((k + 1) * 2 % 16), Level(0))) + List.filled(120, (0, 0))
  long = route_by(market, steps)
  stops = List.filled_by(farms, k => long.pieces[long.pieces.size - 1 - k * 3].to)
  SavedMap {
    ..SavedMap.of(rugged(), false),
    land: Land.shaped_by(_ => 50),
    town: market.peg,
    farms: stops.map(stop => stop.peg),
    answered: farms,
    roads: List.filled_by(farms, k => Purchase {
      farm: k,
      route: if k == 0 { long } else { route_by(stops[k], []) },
    }),
  }
}

test "a map that's too large to open is refused before it's built" {
  expect reason_against(roundabout(10, 38)) == "It opens."
  rich = SavedMap { ..roundabout(0, 1), budget: 1_000_000_005_000 }
  for saved in [roundabout(1861, 1), roundabout(1000, 38), rich] {
    expect reason_against(saved) == "It's larger than a map can be."
  }
}

// A number in the text, other than a height, is counted from the start and given another value.
fn forged(text: Str, position: Int, value: Int) -> Text {
  fields = text.split(':').list()
  numbered = List.filled_by(fields.size, k => k).filter(k => fields[k][0].is_digit())
  chosen = numbered[position % numbered.size]
  rest = fields[chosen].bytes.skip(0, digits)
  "{fields[..chosen].join(":")}:{value}{fields[chosen][rest..]}:{fields[chosen + 1..].join(":")}"
}

const digits = ascii_set("0123456789")

test "the greatest seed and budget can be played on, but such a map isn't kept after a grant" {
  greatest = SavedMap { ..SavedMap.of(settled(), true), seed: 1 << 56, budget: 1_000_000_000_000 }
  var scene = SavedMap.read(greatest.text()).open()
  scene.grant()
  scene.place_farm(vec2(5, 6))
  scene.compare(:shuffled, 0)
  finish(edit scene)
  scene.welcome_settlers()
  expect Report.of(scene.map).farms.size == 5 and SavedMap.of(scene, true).is_too_large()
}

test "whatever number in a file is changed, it's refused, or it opens and can be played on" (
  position: u16,
  small: u8,
  large: Size,
) {
  set_time_limit(240s)
  whole = SavedMap.of(settled(), true).text()
  for value in [Int(small) % 16, large] {
    var scene = SavedMap.read(forged(whole, position, value)).open() catch _ { continue }
    scene.grant()
    scene.welcome_settlers()
    stroke(edit scene, :raise, [vec2(9, 4)], frame: 0.1)
    scene.compare(:reversed, 0)
    scene.step(0.1)
    expect labels_for(scene.map, "Town", false, 1.7, _ => 5).size == scene.map.county.farms.size + 1
    expect Report.of(scene.map).spent <= scene.map.county.budget
  }
}
