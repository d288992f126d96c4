// The land as the shaders see it: smooth between the pegs, and with its light worked out.
import gpu
import graphics { Grid }
import shading { Vec2, floor, smoothstep, vec2 }
import ../rules/grid { columns, meters_between_pegs, rows }
import ../rules/land { Land }

// `height` is in meters. `prominence` is how far that's above the ground around it, and `shadow`
// goes from 0 in the sun to 1 behind a mountain.
pub data Ground {
  height: F32 = 0,
  slope_x: F32 = 0,
  slope_y: F32 = 0,
  prominence: F32 = 0,
  shadow: F32 = 0,
}

pub Ground is vector

pub fn Ground.slope(self) -> Vec2 { vec2(@slope_x, @slope_y) }

pub fn ground_of(country: Land) -> Grid<Ground> {
  var heights = Grid.filled(columns, rows, F32(0))
  meters = gpu.Buffer.of(country.heights.map(height => F32(height) / 10))
  heights.cells = meters

  var cells = Grid.filled(columns, rows, Ground {})
  cells.update((x, y, edit cell) => cell = measure(heights, x, y))
  cells
}

fn measure(heights: Grid<F32>, x: Int, y: Int) -> Ground {
  height = heights.at(x, y)

  // The sun is in the north-west, as it is on every relief map.
  var horizon: F32 = 0, around: F32 = 0
  for k in 1..16 {
    horizon = max(horizon, (heights.at(x -% k, y -% k) - height) / (F32(k) * 28))
  }

  for k in 1..4 {
    around += heights.at(x -% k, y)
      + heights.at(x +% k, y)
      + heights.at(x, y -% k)
      + heights.at(x, y +% k)
  }

  Ground {
    height,
    slope_x: (heights.at(x +% 1, y) - heights.at(x -% 1, y)) / (2 * meters_between_pegs),
    slope_y: (heights.at(x, y +% 1) - heights.at(x, y -% 1)) / (2 * meters_between_pegs),
    prominence: height - around / 12,
    shadow: smoothstep(0.15, 0.55, horizon),
  }
}

// This is a Catmull-Rom spline, which passes through every peg. So the shore that's drawn is the
// one that the survey sees.
pub fn ground_at(cells: Grid<Ground>, at: Vec2) -> Ground {
  corner = at.map(floor)
  (left, top) = (corner.x.to_int_clamped(-4, 200), corner.y.to_int_clamped(-4, 200))
  var sum = Ground {}
  for down in -1..3 {
    for across in -1..3 {
      weight = spline(at.x - corner.x - F32(across)) * spline(at.y - corner.y - F32(down))
      sum += cells.at(left + across, top + down) * weight
    }
  }

  sum
}

fn spline(offset: F32) -> F32 {
  t = offset.abs()
  if t < 1 { (1.5 * t - 2.5) * t * t + 1 } else { ((2.5 - 0.5 * t) * t - 4) * t + 2 }
}
