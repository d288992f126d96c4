// Roads, in the symbols of a printed map.
import gpu
import graphics { RenderPass }
import shading { Rgb, Rgba, Vec2, abs, srgb, transparent, vec2 }
import ../world/centerline { Stroke }
import ../world/sheet { Sheet }
import ./ink { coat, coverage, dark_ink, dashes, distance_to_stroke, shadow_ink }

const earth = srgb(0x7a4f28)

// A road is drawn wider and warmer the more farms depend on it.
data Paving { stroke: Stroke, color: Rgb, half_width: F32 }

table style(farms: Int) -> (u32, F32) {
  0..=1 => (0xfffdf2, 0.17)
  2..=4 => (0xffd34e, 0.21)
  else  => (0xee6a3c, 0.25)
}

fn pavings(map: Sheet) -> List<Paving> {
  var all = List<Paving>()
  for road in map.roads {
    for stroke in road.line.up_to(road.length_built(map.time)) {
      (color, half_width) = style(map.traffic(road.route.pieces[stroke.piece]))
      all.push(Paving { stroke, color: srgb(color), half_width })
    }
  }

  all.sorted_by(paving => paving.half_width)
}

// Every edge is drawn before any surface, so that roads run together at a junction.
pub fn draw_roads(edit pass: RenderPass, map: Sheet, pixel_size: F32) {
  all = gpu.Buffer.of(pavings(map))
  pass.draw_quads(
    all,
    :premultiplied,
    paving => shading.Quad.stroke(paving.stroke.from, paving.stroke.to, 1),
    (pixel, paving) => paving.edges(pixel.position_2d(), pixel_size),
  )
  pass.draw_quads(
    all,
    :alpha,
    paving => shading.Quad.stroke(paving.stroke.from, paving.stroke.to, 0.5),
    (pixel, paving) => paving.surface(pixel.position_2d(), pixel_size),
  )
}

fn Paving.distance(self, at: Vec2) -> F32 {
  distance_to_stroke(at, @stroke.from, @stroke.to) - @half_width
}

fn Paving.surface(self, at: Vec2, pixel_size: F32) -> Rgba {
  @color.with_alpha(if @stroke.kind == :tunnel { 0 } else { coverage(@distance(at), pixel_size) })
}

fn Paving.edges(self, at: Vec2, pixel_size: F32) -> Rgba {
  along = (at - @stroke.from).dot(@stroke.direction())
  aside = abs((at - @stroke.from).cross(@stroke.direction())) - @half_width
  past_the_end = max(-along, along - @stroke.length())
  within = coverage(past_the_end, pixel_size)
  match @stroke.kind {
    :road => {
      // Hachures show how wide a cutting or a bank is.
      hachures = dashes(@stroke.start + along, 0.3, 0.11, pixel_size)
        * coverage(aside - abs(@stroke.level) * 0.18, pixel_size)
      coat(
        coat(transparent, earth, hachures * within * 0.85),
        dark_ink,
        coverage(@distance(at) - 0.06 - pixel_size * 0.7, pixel_size),
      )
    }
    :bridge => {
      // The parapets splay out at each end.
      splay = max(past_the_end + 0.1, 0)
      parapets = coverage(max(abs(aside - 0.12 - splay) - 0.14, past_the_end - 0.3), pixel_size)
      shadow = coverage(@distance(at - vec2(0.35, 0.35)) - 0.1, 0.3)
      coat(coat(transparent, shadow_ink, shadow * 0.4), dark_ink, parapets)
    }
    :tunnel => {
      walls = dashes(along, 0.6, 0.36, pixel_size)
        * coverage(abs(aside - 0.08) - 0.06 - pixel_size * 0.5, pixel_size)
      portals = coverage(
        abs(min((at - @stroke.from).length(), (at - @stroke.to).length()) - 0.45) - 0.13,
        pixel_size,
      )
      coat(transparent, dark_ink, max(walls, portals) * within)
    }
  }
}
