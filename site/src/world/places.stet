// Places on the map, which are measured in pegs and can lie between them.
import shading { Vec2, vec2 }
import ../rules/grid { Heading, Peg, columns, rows, stride }
import ../rules/land { Land }

pub const map_size = vec2(F32(columns - 1), F32(rows - 1))

pub fn place_of(peg: Peg) -> Vec2 { vec2(F32(peg.x), F32(peg.y)) }

pub fn peg_near(place: Vec2) -> Peg? {
  Peg.at(try place.x.round().to_int(), try place.y.round().to_int())
}

pub fn stride_of(heading: Heading) -> Vec2 { vec2(F32(stride(heading).x), F32(stride(heading).y)) }

// Whether the four pegs around a place are all on the map, and dry.
pub fn is_dry_around(country: Land, place: Vec2) -> Bool {
  corners = [vec2(-0.5, -0.5), vec2(0.5, -0.5), vec2(-0.5, 0.5), vec2(0.5, 0.5)]
  corners.all(corner => peg_near(place + corner) is some(peg) and country.is_dry(peg))
}
