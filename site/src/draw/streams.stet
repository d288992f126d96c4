// Mountain streams. They're only scenery, and a road crosses one for nothing.
import gpu
import graphics { Grid, RenderPass }
import shading { Quad, Vec2, noise, smoothstep, step, vec2 }
import ../country/drainage { Drainage }
import ../rules/grid { Peg, PegIndex }
import ../rules/land { Land }
import ../world/places { place_of }
import ./ground { Ground, ground_at }
import ./ink { coverage, distance_to_segment }
import ./relief { distance_off_map, water_ink }

// A stream begins where it carries the rain of this many pegs.
const least_flow = 45

pub data Rill { from: Vec2, to: Vec2, half_width: F32 }

pub fn streams_of(country: Land) -> List<Rill> {
  rain = Drainage.of(country.heights.map(height => F64(height)))
  rain.order
    .filter(k => rain.flow[k] >= least_flow and runs_downhill(country, rain, k))
    .map(k => Rill {
      from: smoothed(rain, k),
      to: smoothed(rain, rain.outlet[k]),
      half_width: min(F32(rain.flow[k]).sqrt() * 0.0065, 0.17),
    })
}

// The way out of a deep hollow leads plainly uphill, and isn't drawn.
fn runs_downhill(country: Land, rain: Drainage, k: PegIndex) -> Bool {
  rain.outlet[k] != k and country.heights[rain.outlet[k]] <= country.heights[k] + 20
}

// Averaging a peg with the two below it hides the steps of the grid, and noise hides its straight
// lines.
fn smoothed(rain: Drainage, k: PegIndex) -> Vec2 {
  var at = Vec2.zero()
  for peg in [k, rain.outlet[k], rain.outlet[rain.outlet[k]]] {
    at += place_of(Peg.numbered(peg)) / 3
  }

  at + vec2(noise(at * 0.45), noise(at * 0.45 + 30)) - 0.5
}

pub fn draw_streams(
  edit pass: RenderPass,
  rills: gpu.Buffer<Rill>,
  cells: Grid<Ground>,
  pixel_size: F32,
) {
  pass.draw_quads(
    rills,
    :alpha,
    rill => Quad.stroke(rill.from, rill.to, rill.half_width + pixel_size),
    (pixel, rill) => {
      at = pixel.position_2d()
      line = coverage(distance_to_segment(at, rill.from, rill.to) - rill.half_width, pixel_size)
      water_ink.with_alpha(
        line * smoothstep(-0.2, 0, ground_at(cells, at).height) * step(distance_off_map(at), 0)
      )
    },
  )
}
