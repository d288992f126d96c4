// Places in the country that the page opens with.
import shading { vec2 }

pub const in_the_lake = vec2(25, 41)
pub const on_a_meadow = vec2(84, 52)
pub const in_the_woods = vec2(48, 57)
pub const west_of_a_stream = vec2(109, 41)
pub const on_the_snow = vec2(35.7, 5.5)
pub const over_the_river = vec2(62, 56)
pub const among_the_crags = vec2(100, 32)
pub const far_south = vec2(96, 90)
pub const up_north = vec2(80, 24)
pub const further_north = vec2(66, 20)

// The first budget leaves one farm short in each of these.
pub const the_three = [vec2(64, 80), vec2(37, 5), vec2(55, 20)]

pub const the_six = [
  vec2(80, 24), vec2(30, 70), vec2(64, 80), vec2(100, 32), vec2(37, 5), vec2(90, 85),
]
