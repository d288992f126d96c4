// The patchwork of fields that's cleared around a farm once it has a road.
import gpu
import graphics { Grid, RenderPass }
import shading { Quad, Rgb, Rgba, Vec2, floor, random, sin, smoothstep, srgb, vec2 }
import ../world/places { map_size }
import ../world/sheet { Sheet, seconds_to_settle }
import ./ground { Ground, ground_at }
import ./ink { coverage, distance_to_box }
import ./relief { distance_off_map, light, rockiness }

const crops = [srgb(0xf0d06a), srgb(0x9cc264), srgb(0xc79f70), srgb(0xe9e29a), srgb(0xbfd873)]
const hedge = srgb(0x56753f)
const field_size = vec2(2.1, 1.3)

// Fields are in rows along `grain`, and reach as far as `radius`.
data Clearing { at: Vec2, grain: Vec2, radius: F32, seed: u16 }

pub fn draw_fields(edit pass: RenderPass, map: Sheet, cells: Grid<Ground>, pixel_size: F32) {
  clearings = map.roads.map(road => Clearing {
    at: road.end(),
    grain: road.last_direction(),
    radius: smoothstep(0, seconds_to_settle, map.time - road.opens()) * 4.7,
    seed: u16(road.route.end().peg.index()),
  })

  pass.draw_quads(
    gpu.Buffer.of(clearings),
    :alpha,
    clearing => Quad.square(clearing.at, 6.4),
    (pixel, clearing) => clearing.color_at(pixel.position_2d(), cells, pixel_size),
  )
}

fn Clearing.color_at(self, at: Vec2, cells: Grid<Ground>, pixel_size: F32) -> Rgba {
  offset = vec2(@grain.dot(at - @at), @grain.cross(at - @at))
  bent = offset + vec2(sin(offset.y * 0.7), sin(offset.x * 0.6)) * 0.25
  row = floor(bent.y / field_size.y)
  column = floor(bent.x / field_size.x + row * 0.37)
  center = vec2(column + 0.5 - row * 0.37, row + 0.5) * field_size
  luck = random((row * 16 + column).to_int_clamped(-999, 999) + @seed)

  across_furrows = if luck < 0.5 { bent.x } else { bent.y }
  furrows = 1 + sin(across_furrows * 22) * smoothstep(0.12, 0.04, pixel_size) * 0.08
  hedges = coverage(-distance_to_box(bent - center, field_size / 2) - 0.06, pixel_size)
  color = (crop(luck) * furrows).mix(hedge, hedges * 0.85)

  here = ground_at(cells, at)
  on_map = coverage(distance_off_map(at), pixel_size)
  arable = smoothstep(0.3, 0.8, here.height) * (1 - rockiness(here) * 0.7) * on_map
  cleared = smoothstep(0, 0.2, @radius - center.length() - luck * 1.8)
  (color * light(here, at)).with_alpha(arable * cleared)
}

fn crop(luck: F32) -> Rgb { crops[(luck * 100).to_int_clamped(0, 99) % crops.size] }
