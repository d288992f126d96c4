// The surveyor's marks: the spreading survey, the farms that have no road yet, and the lines that
// there's no money for.
import gpu
import graphics { Grid, RenderPass }
import shading {
  Quad, Rgb, Rgba, Vec2, abs, exp, fract, smoothstep, srgb, step, transparent, white,
}
import ../rules/farms { Farm }
import ../world/centerline { Centerline, Segment }
import ../world/places { map_size, place_of }
import ../world/sheet { Sheet }
import ../world/tracery { watched_columns, watched_rows }
import ./ink { coat, coverage, dark_ink, dashes, distance_to_segment }
import ./relief { distance_off_map }

const survey_ink = srgb(0x5b3fa8)
const survey_wash = srgb(0xe6dcff)
const debt_ink = srgb(0xc81e2e)

// A survey fades away once it's over.
pub fn draw_survey(edit pass: RenderPass, map: Sheet, pixel_size: F32) {
  strength = smoothstep(3, 0, map.time - map.tracery.last_grown)
  if strength == 0 { return }

  draw_wash(edit pass, map, strength)
  draw_threads(edit pass, map, strength, pixel_size)
}

// The ground that has been covered is tinted, and its edge glows.
fn draw_wash(edit pass: RenderPass, map: Sheet, strength: F32) {
  var covered = Grid.filled(watched_columns, watched_rows, F32(0))
  covered.cells = gpu.Buffer.of(
    map.tracery.reached_at.map(time => smoothstep(0, 0.5, map.time - (time else map.time)))
  )
  pass.fill_with_alpha(:premultiplied, pixel => {
    at = pixel.position_2d()
    amount = covered.sample((at + 1) / (map_size + 1), shading.mix) * step(distance_off_map(at), 0)
    edge = 4 * amount * (1 - amount)
    coat(coat(transparent, survey_wash, amount * 0.16), white, edge * edge * 0.4) * strength
  })
}

// A thread is bright when it's found, and then dries to a faint line.
fn draw_threads(edit pass: RenderPass, map: Sheet, strength: F32, pixel_size: F32) {
  time = map.time
  pass.draw_quads(
    gpu.Buffer.of(map.tracery.threads),
    :alpha,
    thread => Quad.stroke(thread.from, thread.to, 0.15 + pixel_size),
    (pixel, thread) => {
      freshness = exp((thread.found_at - time) * 5)
      distance = distance_to_segment(pixel.position_2d(), thread.from, thread.to)
      line = coverage(distance - min(0.06, pixel_size) * (1 + freshness), pixel_size)
      survey_ink.mix(white, freshness * freshness)
        .with_alpha(line * strength * (0.62 + freshness * 0.38))
    },
  )
}

pub fn draw_unpaid_lines(edit pass: RenderPass, map: Sheet, pixel_size: F32) {
  var segments = List<Segment>()
  for farm in map.county.farms {
    if farm.answer is :short(line, _) { segments.extend(Centerline.of(line.pieces).segments) }
  }

  draw_unpaid_segments(edit pass, segments, pixel_size)
}

pub fn draw_unpaid_segments(edit pass: RenderPass, segments: [Segment], pixel_size: F32) {
  pass.draw_quads(
    gpu.Buffer.of(segments),
    :alpha,
    segment => Quad.stroke(segment.from, segment.to, 0.15 + pixel_size),
    (pixel, segment) => {
      at = pixel.position_2d()
      along = segment.start + (at - segment.from).dot(segment.direction())
      line = coverage(distance_to_segment(at, segment.from, segment.to) - 0.13, pixel_size)
      debt_ink.with_alpha(line * dashes(along, 0.9, 0.5, pixel_size))
    },
  )
}

// `ripple` goes from 0 to 1 as a ring spreads from the pin and fades.
data Pin { at: Vec2, color: Rgb, ripple: F32 = 1 }

pub fn draw_pins(edit pass: RenderPass, map: Sheet, pixel_size: F32, is_still: Bool = false) {
  ripple: F32 = if is_still { 1 } else { fract(map.time * 0.8) }
  var pins = List<Pin>()
  for k, farm in map.county.farms {
    if not map.has_open_road(k) { pins.push(pin_for(farm, ripple)) }
  }

  pass.draw_quads(
    gpu.Buffer.of(pins),
    :premultiplied,
    pin => Quad.square(pin.at, 3),
    (pixel, pin) => pin.color_at((pixel.position_2d() - pin.at).length(), pixel_size),
  )
}

fn pin_for(farm: Farm, ripple: F32) -> Pin {
  at = place_of(farm.peg)
  match farm.answer {
    :short(_, _) => Pin { at, color: debt_ink }
    :cut_off => Pin { at, color: dark_ink }
    else => Pin { at, color: survey_ink, ripple }
  }
}

fn Pin.color_at(self, distance: F32, pixel_size: F32) -> Rgba {
  ring = coverage(abs(distance - 0.8 - @ripple * 1.9) - 0.1, pixel_size) * (1 - @ripple)
  rim = coat(coat(transparent, @color, ring), white, coverage(distance - 0.85, pixel_size))
  coat(rim, @color, coverage(distance - 0.6, pixel_size))
}
