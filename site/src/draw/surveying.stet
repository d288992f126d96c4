// The surveyor's marks: the spreading survey, the farms that have no road yet, and the lines that
// there's no money for.
import gpu
import graphics { RenderPass }
import shading { Quad, Rgb, Rgba, Vec2, abs, exp, fract, smoothstep, srgb, transparent, white }
import ../rules/farms { Farm }
import ../world/centerline { Centerline, Stroke }
import ../world/places { place_of }
import ../world/sheet { Sheet }
import ./ink { coat, coverage, dark_ink, dashes, distance_to_stroke }

const survey_ink = srgb(0x5b3fa8)
const debt_ink = srgb(0xc81e2e)

// A thread is bright when it's found and then dries to a faint line. They all fade once the survey
// is over.
pub fn draw_survey(edit pass: RenderPass, map: Sheet, pixel_size: F32) {
  time = map.time
  strength = smoothstep(3, 0, time - map.tracery.last_grown)
  if strength == 0 { return }

  pass.draw_quads(
    gpu.Buffer.of(map.tracery.threads),
    :alpha,
    thread => Quad.stroke(thread.from, thread.to, 0.15 + pixel_size),
    (pixel, thread) => {
      freshness = exp((thread.found_at - time) * 3)
      distance = distance_to_stroke(pixel.position_2d(), thread.from, thread.to)
      line = coverage(distance - 0.045 - freshness * 0.06, pixel_size)
      survey_ink.mix(white, freshness).with_alpha(line * strength * (0.5 + freshness * 0.4))
    },
  )
}

pub fn draw_unpaid_lines(edit pass: RenderPass, map: Sheet, pixel_size: F32) {
  var strokes = List<Stroke>()
  for farm in map.county.farms {
    if farm.answer is :short(line, _) { strokes.extend(Centerline.of(line.pieces).strokes) }
  }

  pass.draw_quads(
    gpu.Buffer.of(strokes),
    :alpha,
    stroke => Quad.stroke(stroke.from, stroke.to, 0.15 + pixel_size),
    (pixel, stroke) => {
      at = pixel.position_2d()
      along = stroke.start + (at - stroke.from).dot(stroke.direction())
      line = coverage(distance_to_stroke(at, stroke.from, stroke.to) - 0.13, pixel_size)
      debt_ink.with_alpha(line * dashes(along, 0.9, 0.5, pixel_size))
    },
  )
}

// `ripple` goes from 0 to 1 as a ring spreads from the pin and fades.
data Pin { at: Vec2, color: Rgb, ripple: F32 = 1 }

pub fn draw_pins(edit pass: RenderPass, map: Sheet, pixel_size: F32) {
  var pins = List<Pin>()
  for k, farm in map.county.farms {
    if not map.has_open_road(k) { pins.push(pin_for(farm, map.time)) }
  }

  pass.draw_quads(
    gpu.Buffer.of(pins),
    :premultiplied,
    pin => Quad.square(pin.at, 3),
    (pixel, pin) => pin.color_at((pixel.position_2d() - pin.at).length(), pixel_size),
  )
}

fn pin_for(farm: Farm, time: F32) -> Pin {
  at = place_of(farm.peg)
  match farm.answer {
    :short(_, _) => Pin { at, color: debt_ink }
    :cut_off => Pin { at, color: dark_ink }
    else => Pin { at, color: survey_ink, ripple: fract(time * 0.8) }
  }
}

fn Pin.color_at(self, distance: F32, pixel_size: F32) -> Rgba {
  ring = coverage(abs(distance - 0.8 - @ripple * 1.9) - 0.1, pixel_size) * (1 - @ripple)
  rim = coat(coat(transparent, @color, ring), white, coverage(distance - 0.85, pixel_size))
  coat(rim, @color, coverage(distance - 0.6, pixel_size))
}
