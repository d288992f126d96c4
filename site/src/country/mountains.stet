// Makes new country: ranges on both sides of a winding lake, with valleys worn into them.
import shading { Vec2, abs, noise, random, sin, smoothstep, vec2 }
import ../rules/grid { Peg, columns, peg_count, rows }
import ../rules/land { Land }
import ../rules/network { Network }
import ./drainage { Drainage }

// The first surface is only noise that leans toward the lake, so its streams wander and branch.
// Each round builds slopes up from those streams, which then find their courses again.
pub fn new_country(seed: Int) -> Network {
  places = List.filled_by(peg_count, k => vec2(F32(k % columns), F32(k / columns)))
  hardness = places.map(at => F64(hardness_at(at, seed)))
  var heights = places.map(at => F64(first_surface(at, seed)))
  for round in 0..16 {
    slopes = built_up_from_streams(heights, hardness)
    share = if round == 0 { 1.0 } else { 0.6 }
    heights = List.filled_by(peg_count, k => heights[k] + (slopes[k] - heights[k]) * share)
  }

  for _ in 0..2 { heights = weathered(heights) }
  country = Land.shaped_by(peg => heights[peg.index()].floor().to_int_clamped())
  Network(country, town_site(country))
}

// Noise from 0 to 1, whose bumps are about `size` pegs apart.
fn bumps(at: Vec2, size: F32, seed: Int) -> F32 {
  noise(at.rotate(vec2(0.8, 0.6)) / size + vec2(random(seed), random(seed + 1)) * 200)
}

fn first_surface(at: Vec2, seed: Int) -> F32 {
  inland = distance_from_lake(at, seed)
  if inland < 0 { return inland * 30 - 1 }
  inland * 5 + bumps(at, 20, seed) * 200 + bumps(at, 5, seed) * 60 + bumps(at, 2, seed) * 30
}

// Hard rock stands as crags, and soft rock wears down to slopes that a road can climb.
fn hardness_at(at: Vec2, seed: Int) -> F32 {
  inland = smoothstep(-6, 9, distance_from_lake(at, seed))
  inland * (0.92 + smoothstep(0.5, 0.9, bumps(at, 24, seed + 9)) * 1.5)
}

// The lake crosses the map from west to east, and narrows here and there to a river.
fn distance_from_lake(at: Vec2, seed: Int) -> F32 {
  (phase, slant) = (random(seed + 2) * 40, random(seed + 3) * 0.7 - 0.35)
  middle = F32(rows) / 2
    + (at.x - F32(columns) / 2) * slant
    + sin(at.x / 17 + phase) * 8
    + sin(at.x / 6.5 + phase * 3) * 2
  half_width = 1.5 + smoothstep(0, 1, sin(at.x / 14 + phase * 7)) * 5
  abs(at.y - middle + (bumps(at, 6, seed) - 0.5) * 4)
    - half_width * (0.8 + bumps(at, 4, seed + 5) * 0.6)
}

// Each peg stands above its outlet, by less the more water passes it.
fn built_up_from_streams(heights: [F64], hardness: [F64]) -> List<F64> {
  rain = Drainage.of(heights)
  var built: List<F64> = heights
  for k in rain.order {
    if heights[k] < 0.0 { continue }
    below = rain.outlet[k]
    run = F64(Peg.numbered(k).squared_distance(Peg.numbered(below))).sqrt()
    built[k] =
      max(built[below], 0.0) + run * hardness[k] * 70.0 / (1.0 + F64(rain.flow[k]) / 24.0).pow(0.32)
  }

  built
}

// Smooths the land, and leaves the shore where it is.
fn weathered(heights: [F64]) -> List<F64> {
  List.filled_by(peg_count, k => {
    var around = 0.0
    for heading in 0..16 by 4 {
      around += heights[Peg.numbered(k).ahead(heading, 1)?.index() else k]
    }

    if heights[k] < 0.0 { heights[k] } else { max(heights[k] * 0.6 + around * 0.1, 1.0) }
  })
}

// The town stands on the lowest dry ground that's wide enough for it, toward the middle of the map.
fn town_site(country: Land) -> Peg {
  middle = Peg { x: columns / 2, y: rows / 2 }
  sites =
    List.filled_by(peg_count, k => Peg.numbered(k)).filter(peg => is_well_inland(country, peg))
  sites.min_by(peg => country.height(peg) * 10 + peg.squared_distance(middle)) else middle
}

pub fn is_well_inland(country: Land, peg: Peg) -> Bool {
  country.is_dry(peg) and every heading in 0..16 {
    every strides in u8(1)..3 {
      peg.ahead(heading, strides) is some(near) and country.is_dry(near)
    }
  }
}
