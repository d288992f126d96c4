// Makes new country: ranges on both sides of a winding lake, with valleys worn into them.
import shading { Vec2, abs, noise, random, sin, smoothstep, vec2 }
import ../rules/grid { Peg, columns, peg_count, rows }
import ../rules/land { Land }
import ../rules/network { Network }
import ./drainage { Drainage }

pub fn new_country(seed: Int) -> Network {
  var heights = List.filled_by(peg_count, k => F64(uplift(Peg.numbered(k), seed)))
  for _ in 0..8 {
    erode(edit heights)
    heights = weathered(heights)
  }

  country = Land.shaped_by(peg => heights[peg.index()].floor().to_int_clamped())
  Network(country, town_site(country))
}

// The height of the rock before any rain has fallen on it, in decimeters.
fn uplift(peg: Peg, seed: Int) -> F32 {
  at = vec2(F32(peg.x), F32(peg.y))
  somewhere = at + vec2(random(seed), random(seed + 1)) * 900
  inland = distance_from_lake(at, seed) + (noise(somewhere / 7) - 0.5) * 3
  if inland < 0 { return inland * 30 - 2 }

  massif = 0.35 + ridges(somewhere / 38) * 0.75 + ridges(somewhere / 15) * 0.2
  inland * 6 + smoothstep(-2, 42, inland) * smoothstep(0, 8, inland) * (
    massif * 2100 + noise(somewhere / 3) * 70
  )
}

fn ridges(at: Vec2) -> F32 { 1 - abs(noise(at.rotate(vec2(0.8, 0.6))) * 2 - 1) }

// The lake crosses the map from west to east, and narrows here and there to a river.
fn distance_from_lake(at: Vec2, seed: Int) -> F32 {
  (phase, slant) = (random(seed + 2) * 40, random(seed + 3) * 0.7 - 0.35)
  middle = F32(rows) / 2
    + (at.x - F32(columns) / 2) * slant
    + sin(at.x / 17 + phase) * 8
    + sin(at.x / 6.5 + phase * 3) * 2
  half_width = 1.5 + smoothstep(0, 1, sin(at.x / 14 + phase * 7)) * 5
  abs(at.y - middle) - half_width
}

// Each peg is worn down toward its outlet, and the more so the more water passes it.
fn erode(edit heights: List<F64>) {
  rain = Drainage.of(heights)
  for k in rain.order {
    below = max(heights[rain.outlet[k]], 0.0) + 6.0
    wear = 0.045 * F64(rain.flow[k] - 1).sqrt()
    if heights[k] >= 0.0 { heights[k] = (heights[k] + below * wear) / (1.0 + wear) }
  }
}

fn weathered(heights: [F64]) -> List<F64> {
  List.filled_by(peg_count, k => {
    var around = 0.0
    for heading in 0..16 by 4 {
      around += heights[Peg.numbered(k).ahead(heading, 1)?.index() else k]
    }

    heights[k] * 0.7 + around / 4.0 * 0.3
  })
}

// The town stands on the lowest dry ground that's wide enough for it, toward the middle of the map.
fn town_site(country: Land) -> Peg {
  middle = Peg { x: columns / 2, y: rows / 2 }
  sites =
    List.filled_by(peg_count, k => Peg.numbered(k)).filter(peg => is_well_inland(country, peg))
  sites.min_by(peg => country.height(peg) * 10 + peg.squared_distance(middle)) else middle
}

pub fn is_well_inland(country: Land, peg: Peg) -> Bool {
  country.is_dry(peg) and every heading in 0..16 {
    every strides in u8(1)..3 {
      peg.ahead(heading, strides) is some(near) and country.is_dry(near)
    }
  }
}
