// Where each name goes: on a side of its place that's clear of roads and of other names.
import shading { Vec2, vec2 }
import ./clutter { Clutter }
import ./places { map_size, place_of }
import ./report { Report }
import ./sheet { Sheet }

pub type Face = town | farm | refusal

pub data Line { face: Face, text: Text }

// In ems.
pub const line_height = 1.2

pub data Area { middle: Vec2, size: Vec2 }

pub fn Area.top_left(self) -> Vec2 { @middle - @size / 2 }

// The lines are centered one above the other. The area is in pegs.
pub data Label { lines: List<Line>, area: Area }

// A name keeps this many pegs from its place, and goes further out if there's no room there.
const town_clearance = 5
const farm_clearance = 2.1
const extra_clearances: [F32] = [0, 1.5, 3]

// From a place toward its name, best first.
const sides = [
  vec2(0, -1), vec2(0, 1), vec2(1, 0), vec2(-1, 0), vec2(0.6, -1), vec2(-0.6, -1), vec2(0.6, 1),
  vec2(-0.6, 1), vec2(1, -1), vec2(-1, -1), vec2(1, 1), vec2(-1, 1),
]

// The town's label, and then each farm's. `em` is the size of the type, in pegs.
pub fn labels_for(
  map: Sheet,
  town_name: Str,
  is_numbered: Bool,
  em: F32,
  width_in_ems: fn(Line) -> F32,
) -> List<Label> {
  facts = Report.of(map)
  var wanted: List<(List<Line>, Vec2, F32)> = [
    ([Line { face: :town, text: town_name }], place_of(facts.town), town_clearance),
  ]
  for k, farm in facts.farms {
    name = Line { face: :farm, text: if is_numbered { "{k + 1}. {farm.name}" } else { farm.name } }
    refusal = Line { face: :refusal, text: farm.cell }
    wanted.push(
      (if farm.is_refused { [name, refusal] } else { [name] }, place_of(farm.peg), farm_clearance)
    )
  }

  ground = Clutter.of(map)
  chosen = choose(wanted.map(((lines, place, clearance)) => {
    size = vec2(lines.map(width_in_ems).max() else 0, F32(lines.size) * line_height) * em
    spots_around(place, clearance, size, ground)
  }))

  List.filled_by(wanted.size, k => Label { lines: wanted[k].0, area: chosen[k] })
}

// Somewhere that a name could go, and how much it would cover there.
data Spot { area: Area, on_roads: Int, on_symbols: Int }

// Those that are off the map are only offered if no other is on it.
fn spots_around(place: Vec2, clearance: F32, size: Vec2, ground: Clutter) -> List<Spot> {
  areas = extra_clearances.flat_map(extra => sides.map(side => {
    toward = if side.abs() == vec2(1, 1) { side * 0.75 } else { side.map(F32.trunc) }
    Area { middle: place + toward * (clearance + extra) + side * size / 2, size }
  }))

  whole_map = Area { middle: map_size / 2, size: map_size + 1 }
  on_the_map = areas.filter(area => whole_map.holds(area))
  if on_the_map.is_empty() { return [Spot { area: areas[0], on_roads: 0, on_symbols: 0 }] }
  on_the_map.map(area => {
    (on_roads, on_symbols) = ground.under(area.top_left(), area.top_left() + size)
    Spot { area, on_roads, on_symbols }
  })
}

fn Area.holds(self, other: Area) -> Bool {
  spare = (@size - other.size) / 2 - (@middle - other.middle).abs()
  spare.x >= 0 and spare.y >= 0
}

fn Area.overlap(self, other: Area) -> F32 {
  shared = ((@size + other.size) / 2 - (@middle - other.middle).abs()).min(@size).min(other.size)
  max(shared.x, 0) * max(shared.y, 0)
}

// Each name takes its best spot in turn. A later one that has no room may then lie on it, so it
// moves if it has a clear spot left. That leaves every clear name clear, so it comes to an end.
fn choose(offers: [List<Spot>]) -> List<Area> {
  var chosen = List<Spot>()
  for spots in offers { chosen.push(best_of(spots, chosen.map(spot => spot.area))) }

  loop {
    var has_moved = false
    for k, spots in offers {
      others = (chosen[..k] + chosen[k + 1..]).map(spot => spot.area)
      if chosen[k].is_clear_of(others) { continue }
      best = best_of(spots, others)
      if best.is_clear_of(others) { (chosen[k], has_moved) = (best, true) }
    }

    if not has_moved { return chosen.map(spot => spot.area) }
  }
}

fn Spot.is_clear_of(self, names: [Area]) -> Bool {
  @on_roads == 0 and names.all(name => name.overlap(@area) == 0)
}

fn best_of(spots: [Spot], names: [Area]) -> Spot {
  around = Area { middle: spots[0].area.middle, size: spots[0].area.size * 3 + 32 }
  near = names.filter(name => name.overlap(around) > 0)
  spots.min_by(spot => {
    on_names = near.sum(name => (name.overlap(spot.area) * 16).ceil().to_int_clamped(0, 1_000_000))
    (on_names, spot.on_roads, spot.on_symbols)
  }) else panic("every name has a spot")
}
