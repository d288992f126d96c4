// What a name would hide, wherever it was put.
import shading { Vec2, vec2 }
import ../rules/grid { columns, rows }
import ./centerline { Centerline, Segment, tower_radius }
import ./places { place_of }
import ./sheet { Sheet }

const cells_per_peg = 4
const across = columns * cells_per_peg
const down = rows * cells_per_peg

// In pegs, with a little room to spare.
const road_reach = 0.6
const farmstead_reach = 1.5
const town_reach = 4

// A symbol is a farm, the town or a short farm's line, which it's less bad to cover than a road.
type Cover = nothing | symbol | road

pub type Clutter { cells: List<Cover> }

pub fn Clutter.of(map: Sheet) -> Clutter {
  var all = Clutter { cells: List.filled(across * down, Cover.nothing) }
  all.mark(place_of(map.county.roads.town), town_reach, :symbol)
  for farm in map.county.farms {
    all.mark(place_of(farm.peg), farmstead_reach, :symbol)
    if farm.answer is :short(line, _) {
      for segment in Centerline.of(line.pieces).segments { all.mark_along(segment, :symbol) }
    }
  }

  for road in map.roads {
    for segment in road.line.segments {
      all.mark_along(segment, :road)
      if segment.kind == :spiral { all.mark(segment.coil_center(), tower_radius + 0.2, :road) }
    }
  }

  all
}

fn Clutter.mark_along(edit self, segment: Segment, cover: Cover) {
  steps = (segment.length() * cells_per_peg).ceil().to_int_clamped(1, 999)
  for step in 0..=steps {
    @mark(segment.from.mix(segment.to, F32(step) / F32(steps)), road_reach, cover)
  }
}

fn Clutter.mark(edit self, center: Vec2, radius: F32, cover: Cover) {
  ((left, top), (right, bottom)) = (cell_at(center - radius), cell_at(center + radius))
  for y in top..=bottom {
    for x in left..=right {
      middle = (vec2(F32(x), F32(y)) + 0.5) / cells_per_peg - 0.5
      if (middle - center).length_squared() <= radius * radius { @cells[y * across + x] = cover }
    }
  }
}

// How many cells of a rectangle have a road in them, and how many have a symbol.
pub fn Clutter.under(self, top_left: Vec2, bottom_right: Vec2) -> (Int, Int) {
  ((left, top), (right, bottom)) = (cell_at(top_left), cell_at(bottom_right))
  var roads = 0, symbols = 0
  for y in top..=bottom {
    for cover in @cells[y * across + left..y * across + right + 1] {
      roads += Int(cover == :road)
      symbols += Int(cover == :symbol)
    }
  }

  (roads, symbols)
}

// The map goes on for half a peg beyond the outermost ones.
fn cell_at(place: Vec2) -> (Int, Int) {
  scaled = (place + 0.5) * cells_per_peg
  (scaled.x.floor().to_int_clamped(0, across - 1), scaled.y.floor().to_int_clamped(0, down - 1))
}
