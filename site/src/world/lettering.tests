import ../rules/county { County }
import ../rules/grid { Peg }
import ../rules/islands { island }

fn labels_on(map: Sheet) -> List<Label> {
  labels_for(map, "Town", false, 1.5, line => F32(line.text.size) / 2)
}

fn plain_with(town: Peg, farms: [Peg], budget: Size = 9000) -> Sheet {
  var map = Sheet(County(island(30, 30, _ => 50), town, budget))
  for peg in farms { map.add_farm("Farmstead", peg) }
  while map.is_busy() { map.step(0.5) }
  map
}

test "a name is above its place, unless a road is there" {
  (town, farm) = (Peg { x: 15, y: 10 }, Peg { x: 15, y: 24 })
  [of_town, of_farm] = labels_on(plain_with(town, [farm])) else panic("there are two places")
  expect (of_town.area.middle - vec2(15, 4.1)).length() < 0.01
  expect (of_farm.area.middle - vec2(15, 27)).length() < 0.01
}

test "a refused farm's label has its shortfall, and keeps off its line" {
  label = labels_on(plain_with(Peg { x: 15, y: 10 }, [Peg { x: 15, y: 24 }], budget: 0))[1]
  expect label.lines.map(line => line.text) == ["Farmstead", "280 short"]
  expect label.area.top_left().y > 26
}

test "a name stays on the map, even in a corner" {
  var map = plain_with(Peg { x: 15, y: 15 }, [])
  map.add_farm("Farmstead", Peg { x: each(0, 127), y: each(0, 95) })
  area = labels_on(map)[1].area
  expect area.top_left().min(map_size - area.top_left() - area.size).min(vec2(-0.5, -0.5))
    == vec2(-0.5, -0.5)
}

// Each spot is a square of two pegs, in a row, and is on a road if its flag is true.
test "a name only lies on a road or another name if it has no clear spot" (
  drawn: [[(u8, Bool); 3]; 6],
) {
  offers = drawn.map(spots => spots.map(((x, is_on_a_road)) => Spot {
    area: Area { middle: vec2(F32(x % 14), 0), size: vec2(2, 2) },
    on_roads: Int(is_on_a_road),
    on_symbols: 0,
  }))

  chosen = choose(offers)
  for k, spots in offers {
    clear = spots.filter(
      spot => spot.on_roads == 0 and every other, area in chosen {
        other == k or (area.middle.x - spot.area.middle.x).abs() >= 2
      }
    )
    expect spots.any(spot => spot.area == chosen[k])
    expect clear.is_empty() or clear.any(spot => spot.area == chosen[k])
  }
}
