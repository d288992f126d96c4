// The margin of a printed map: its title, its key, its scale and its figures. All is in pegs.
import gpu
import graphics { RenderPass }
import shading { Camera2d, Quad, Vec2, fract, step, vec2, white }
import ../rules/grid { meters_between_pegs }
import ../rules/pieces { Kind }
import ../world/centerline { Segment }
import ../world/places { map_size }
import ../world/report { Report, as_distance, in_crowns }
import ./ink { coverage, dark_ink, distance_to_box }
import ./roads { draw_sample_roads }
import ./surveying { draw_unpaid_segments }

pub const whole_page = Camera2d { top_left: vec2(-5, -14), size: map_size + vec2(10, 30) }

// A symbol with no farms is a line that wasn't paid for.
table Symbol | words: Str       | kind: Kind | farms: Int | left: F32 {
  lane       | "Road to 1 farm" | :road      | 1          | 0
  byway      | "2 to 4"         | :road      | 2          | 22
  highway    | "5 or more"      | :road      | 5          | 38
  bridge     | "Bridge"         | :bridge    | 1          | 58
  tunnel     | "Tunnel"         | :tunnel    | 1          | 75
  spiral     | "Spiral"         | :spiral    | 1          | 92
  unpaid     | "Short farm"     | :road      | 0          | 111
}

const key_line = 101.5
const symbol_length = 5

const scale_line = 107
const scale_meters = 500
const scale_length = F32(scale_meters) / meters_between_pegs

pub type Anchor = left | center | right

// `at` is halfway up the letters, and `em` is their size.
pub data Caption { text: Text, at: Vec2, anchor: Anchor = :left, em: F32 = 1.9 }

pub fn captions(town_name: Str, facts: Report) -> List<Caption> {
  figures = "{in_crowns(facts.spent)} spent, and {as_distance(facts.meters())} of road built"
  key = Symbol.all.map(symbol => Caption {
    text: symbol.words,
    at: vec2(symbol.left + symbol_length + 1.3, key_line),
  })

  key + [
    Caption { text: town_name, at: vec2(map_size.x / 2, -7.3), anchor: :center, em: 6 },
    Caption { text: as_distance(scale_meters), at: vec2(scale_length + 1.3, scale_line) },
    Caption { text: figures, at: vec2(map_size.x, scale_line), anchor: :right, em: 2.2 },
  ]
}

// The key's symbols are drawn just as the map's are.
pub fn draw_margin(edit pass: RenderPass, pixel_size: F32) {
  samples = Symbol.all.map(symbol => (symbol.segment(), symbol.farms))
  draw_sample_roads(edit pass, samples.filter(((_, farms)) => farms > 0), pixel_size)
  draw_unpaid_segments(edit pass, [Symbol.unpaid.segment()], pixel_size)
  draw_scale(edit pass, pixel_size)
}

fn Symbol.segment(self) -> Segment {
  from = vec2(@left, key_line - if @kind == :spiral { 1.25 } else { 0 })
  Segment { from, to: from + vec2(symbol_length, 0), start: 0, kind: @kind, level: 0, piece: 0 }
}

// It's checkered in lengths of 100 m.
fn draw_scale(edit pass: RenderPass, pixel_size: F32) {
  pass.draw_quads(
    gpu.Buffer.of([vec2(scale_length / 2, scale_line)]),
    :alpha,
    middle => Quad.stroke(
      middle - vec2(scale_length / 2, 0),
      middle + vec2(scale_length / 2, 0),
      1,
    ),
    (pixel, middle) => {
      at = pixel.position_2d()
      outside = distance_to_box(at - middle, vec2(scale_length / 2, 0.4))
      is_blank = step(0.5, fract(at.x / (scale_length * 0.4))) * coverage(outside + 0.1, pixel_size)
      dark_ink.mix(white, is_blank).with_alpha(coverage(outside, pixel_size))
    },
  )
}
