// Sculpting the land.
import shading { Vec2, abs, noise, saturate, smoothstep }
import ../rules/footprint { pegs_under }
import ../rules/grid { Peg }
import ../rules/land { Land }
import ../rules/network { Network }
import ../world/places { place_of }

pub const brush_radius = 13
const decimeters_per_second = 420

// The brush has this many ways to round heights, and takes them in turn.
pub const rounding_count = 144
pub type Rounding = Int where 0 <= it < rounding_count

pub fn next_rounding(rounding: Rounding) -> Rounding { (rounding + 1) % rounding_count }

pub type Effect = raise | lower | smooth
pub data Brush { at: Vec2, effect: Effect }

// The land as the brush leaves it after so many seconds.
pub fn Brush.sculpt(self, roads: Network, seconds: F32, rounding: Rounding) -> Land {
  fixed = fixed_places(roads).filter(place => (place - @at).length() < brush_radius + 5)

  // Heights are whole numbers, and one frame's change is often less than one. Rounding at a point
  // that varies lets those changes add up, and steps of the golden ratio spread those points
  // evenly.
  bias = (F32(rounding * 89 % rounding_count) + 0.5) / rounding_count
  Land.shaped_by(peg => {
    (place, height) = (place_of(peg), roads.land.height(peg))
    nearness = saturate(1 - (place - @at).length() / brush_radius)
    if nearness == 0 { return height }

    change = @rate(roads.land, peg, nearness) * seconds * freedom(place, fixed)
    height + (change + bias).floor().to_int_clamped(-999, 999)
  })
}

// A hill grows as a cone with spurs, since a plain dome wouldn't look like a mountain.
fn Brush.rate(self, country: Land, peg: Peg, nearness: F32) -> F32 {
  spurs = 1.15 - abs(noise(place_of(peg) * 0.22) - 0.5) * 1.1
  cone = nearness * smoothstep(-0.3, 0.6, nearness) * spurs * decimeters_per_second
  match @effect {
    :raise => cone
    :lower => -cone
    :smooth => (height_around(country, peg) - F32(country.height(peg))) * nearness.sqrt() * 8
  }
}

fn height_around(country: Land, peg: Peg) -> F32 {
  var sum = 0
  for heading in 0..16 { sum += country.height(peg.ahead(heading, 1) else peg) }
  F32(sum) / 16
}

// The ground under a road can't move. The brush eases off near one, so as not to leave it in a
// slot.
fn freedom(place: Vec2, fixed: [Vec2]) -> F32 {
  var nearest: F32 = 25
  for other in fixed { nearest = min(nearest, (other - place).length_squared()) }
  smoothstep(0.5, 5, nearest.sqrt())
}

fn fixed_places(roads: Network) -> List<Vec2> {
  var places =
    List.filled_by(8, k => place_of(roads.town) + shading.direction(F32(k) * 0.785) * 2.5)
  for piece in roads.pieces {
    if piece.loops > 0 { places.extend(pegs_under(piece).map(place_of)) }
    for passed in 0..=piece.strides {
      places.push(
        place_of(piece.from.peg).mix(place_of(piece.to.peg), F32(passed) / F32(piece.strides))
      )
    }
  }

  places + [place_of(roads.town)]
}
