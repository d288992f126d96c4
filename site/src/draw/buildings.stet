// The town and the farmsteads, seen from above.
import gpu
import graphics { RenderPass }
import shading {
  Quad, Rgb, Rgba, Vec2, direction, random, sign, smoothstep, srgb, transparent, vec2,
}
import ../world/places { place_of }
import ../world/sheet { Road, Sheet }
import ./ink { coat, coverage, dark_ink, distance_to_box, distance_to_segment, shadow_ink }

const tiles = srgb(0xc8452c)
const shingles = srgb(0x8a6a4a)
const copper = srgb(0x3f9c8a)

// `ridge` is the direction that the top of the roof runs in.
data Building { at: Vec2, ridge: Vec2, half_size: Vec2, roof: Rgb }

pub fn draw_buildings(edit pass: RenderPass, map: Sheet, pixel_size: F32) {
  pass.draw_quads(
    gpu.Buffer.of(town(map) + map.roads.flat_map(road => farmstead(road, map.time))),
    :premultiplied,
    building => Quad.square(building.at, 1.9),
    (pixel, building) => building.color_at(pixel.position_2d(), pixel_size),
  )
}

// A house and a barn go up on either side of the road when it arrives.
fn farmstead(road: Road, time: F32) -> List<Building> {
  if time <= road.opens() { return [] }

  (ridge, grown) = (road.last_direction(), smoothstep(0, 0.5, time - road.opens()))
  aside = ridge.perpendicular()
  [
    Building {
      at: road.end() + aside * 0.9,
      ridge,
      half_size: vec2(0.75, 0.5) * grown,
      roof: tiles,
    },
    Building {
      at: road.end() - aside,
      ridge: aside,
      half_size: vec2(0.6, 0.4) * grown,
      roof: shingles,
    },
  ]
}

// Houses spiral out from the market hall. Each farm brings two more, and they make way for roads.
fn town(map: Sheet) -> List<Building> {
  (country, center) = (map.county.roads.land, place_of(map.county.roads.town))
  streets = map.roads.flat_map(
    road => road.line.segments.filter(segment => (segment.from - center).length() < 8)
  )
  var all: List<Building> = [
    Building { at: center, ridge: direction(-0.3), half_size: vec2(1.15, 0.8), roof: copper },
  ]
  for k in 0..min(12 + map.roads.size * 2, 60) {
    outward = direction(F32(k) * 2.4)
    at = center + outward * (F32(k + 7).sqrt() * 0.74)
    if not places.is_dry_around(country, at)
        or streets.any(street => distance_to_segment(at, street.from, street.to) < 0.7) {
      continue
    }

    half_size = vec2(0.42 + random(k) * 0.14, 0.33)
    all.push(Building {
      at,
      ridge: outward.perpendicular(),
      half_size,
      roof: tiles.mix(shingles, random(k + 99) * 0.7),
    })
  }

  all
}

fn Building.distance(self, at: Vec2) -> F32 {
  distance_to_box(vec2(@ridge.dot(at - @at), @ridge.cross(at - @at)), @half_size)
}

fn Building.color_at(self, at: Vec2, pixel_size: F32) -> Rgba {
  downhill = @ridge.perpendicular() * sign(@ridge.perpendicular().dot(at - @at))
  lit = @roof * (1 - downhill.dot(vec2(0.4, 0.25)))
  shadow = coat(transparent, shadow_ink, coverage(@distance(at - vec2(0.22, 0.22)), 0.2) * 0.5)
  eaves = coat(shadow, dark_ink, coverage(@distance(at) - 0.07, pixel_size))
  coat(eaves, lit, coverage(@distance(at) + 0.02, pixel_size))
}
