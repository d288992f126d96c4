// Roads, in the symbols of a printed map.
import gpu
import graphics { RenderPass }
import shading { Quad, Rgb, Rgba, Vec2, abs, fract, srgb, transparent, vec2 }
import ../world/centerline { Segment, coil_radius, tower_radius }
import ../world/sheet { Sheet }
import ./ink { coat, coverage, dark_ink, dashes, distance_to_segment, shadow_ink }

const earth = srgb(0x7a4f28)
const stone = srgb(0xb9b0a2)
const mulberry = srgb(0x96607a)

// A run of a list's items.
data Span { start: u32 = 0, end: u32 = 0 }

// A road is drawn wider and warmer the more farms depend on it. `covers` is a span of the layout's.
data Paving { segment: Segment, color: Rgb, half_width: F32, covers: Span = Span {} }

// Each of the `covers` is a span of the pavings, which passes over some other one.
data Layout { pavings: List<Paving> = [], covers: List<Span> = [] }

table style(farms: Int) -> (u32, F32) {
  0..=1 => (0xfffdf2, 0.17)
  2..=4 => (0xffd34e, 0.21)
  else  => (0xee6a3c, 0.25)
}

fn Paving.of(segment: Segment, farms: Int) -> Paving {
  (color, half_width) = style(farms)
  Paving { segment, color: srgb(color), half_width }
}

fn layout_of(map: Sheet) -> Layout {
  var all = Layout {}, legs = List<Span>()
  for road in map.roads {
    first_leg = legs.size
    legs.grow_by(road.route.pieces.size, Span {})
    for segment in road.line.up_to(road.length_built(map.time)) {
      edit leg = legs[first_leg + segment.piece]
      if leg.end == 0 { leg.start = u32(all.pavings.size) }
      all.pavings.push(Paving.of(segment, map.traffic(road.route.pieces[segment.piece])))
      leg.end = u32(all.pavings.size)
    }
  }

  for k, leg in legs {
    start = u32(all.covers.size)
    for higher in map.crossings.above[k] { all.covers.push(legs[higher]) }
    for at in leg.start..leg.end {
      all.pavings[at].covers = Span { start, end: u32(all.covers.size) }
    }
  }

  all
}

pub fn draw_roads(edit pass: RenderPass, map: Sheet, pixel_size: F32) {
  draw_layout(edit pass, layout_of(map), pixel_size)
}

// Each segment comes with the number of farms that it's to be drawn for.
pub fn draw_sample_roads(edit pass: RenderPass, samples: [(Segment, Int)], pixel_size: F32) {
  pavings = samples.map(((segment, farms)) => Paving.of(segment, farms))
  draw_layout(edit pass, Layout { pavings }, pixel_size)
}

// Every edge is drawn before any surface, so that roads run together at a junction. At a crossing,
// the lower road is left out wherever the higher one lies.
fn draw_layout(edit pass: RenderPass, layout: Layout, pixel_size: F32) {
  (pavings, covers) = (gpu.Buffer.of(layout.pavings), gpu.Buffer.of(layout.covers))

  // A spiral's tower goes under any road that forks from it.
  in_order = gpu.Buffer.of(
    layout.pavings.sorted_by(paving => (paving.segment.kind != :spiral, paving.half_width))
  )
  pass.draw_quads(
    in_order,
    :premultiplied,
    paving => Quad.stroke(
      paving.segment.from,
      paving.segment.to,
      if paving.segment.kind == :spiral { 3.8 } else { 1.1 },
    ),
    (pixel, paving) => {
      at = pixel.position_2d()
      room = paving.room_at(at, pavings.items(), covers.items(), pixel_size)
      paving.edges(at, pixel_size) * coverage(-room - pixel_size, pixel_size)
    },
  )
  pass.draw_quads(
    in_order,
    :premultiplied,
    paving => Quad.stroke(
      paving.segment.from,
      paving.segment.to,
      if paving.segment.kind == :spiral { 3 } else { 0.5 },
    ),
    (pixel, paving) => {
      at = pixel.position_2d()
      room = paving.room_at(at, pavings.items(), covers.items(), pixel_size)
      paving.surface(at, pixel_size) * coverage(pixel_size / 2 - room, pixel_size)
    },
  )
}

// How far a place is outside every road that passes over this one.
fn Paving.room_at(self, at: Vec2, pavings: [Paving], covers: [Span], pixel_size: F32) -> F32 {
  var room: F32 = 9
  for k in @covers.start..@covers.end {
    for higher in covers[k].start..covers[k].end {
      room = min(room, pavings[higher].past_the_edges(at, pixel_size))
    }
  }

  room
}

fn Paving.past_the_edges(self, at: Vec2, pixel_size: F32) -> F32 {
  past_the_casing = @distance(at) - 0.06 - pixel_size * 0.7
  match @segment.kind {
    :road => past_the_casing
    :bridge => @distance(at) - 0.28
    :tunnel => max(@past_the_side(at) - 0.14 - pixel_size * 0.5, @past_the_end(at))
    :spiral => min(
      past_the_casing,
      (at - @segment.coil_center()).length() - tower_radius - 0.05 - pixel_size * 0.5,
    )
  }
}

fn Paving.distance(self, at: Vec2) -> F32 {
  distance_to_segment(at, @segment.from, @segment.to) - @half_width
}

fn Paving.surface(self, at: Vec2, pixel_size: F32) -> Rgba {
  coat(transparent, @color, match @segment.kind {
    :road | :bridge => coverage(@distance(at), pixel_size)
    :tunnel => 0
    :spiral => coverage(min(@distance(at), @distance_to_coil(at)), pixel_size)
  })
}

fn Paving.edges(self, at: Vec2, pixel_size: F32) -> Rgba {
  match @segment.kind {
    :road => @verges(at, pixel_size)
    :bridge => @parapets(at, pixel_size)
    :tunnel => @tunnel_walls(at, pixel_size)
    :spiral => @tower(at, pixel_size)
  }
}

fn Paving.along(self, at: Vec2) -> F32 { (at - @segment.from).dot(@segment.direction()) }

fn Paving.past_the_side(self, at: Vec2) -> F32 {
  abs((at - @segment.from).cross(@segment.direction())) - @half_width
}

fn Paving.past_the_end(self, at: Vec2) -> F32 { max(-@along(at), @along(at) - @segment.length()) }

// Hachures show how wide a cutting or a bank is.
fn Paving.verges(self, at: Vec2, pixel_size: F32) -> Rgba {
  earthworks = max(@past_the_side(at) - abs(@segment.level) * 0.18, @past_the_end(at))
  hachures = dashes(@segment.start + @along(at), 0.3, 0.11, pixel_size)
  dug = coat(transparent, earth, hachures * coverage(earthworks, pixel_size) * 0.85)
  coat(dug, dark_ink, coverage(@distance(at) - 0.06 - pixel_size * 0.7, pixel_size))
}

// The parapets splay out at each end, and the piers stand out from them.
fn Paving.parapets(self, at: Vec2, pixel_size: F32) -> Rgba {
  splay = max(@past_the_end(at) + 0.1, 0)
  thickness = 0.16 + dashes(@along(at), 0.9, 0.3, pixel_size) * 0.14
  walls = max(abs(@past_the_side(at) - 0.12 - splay) - thickness, @past_the_end(at) - 0.3)
  shadow = coverage(@distance(at - vec2(0.4, 0.4)) - 0.15, 0.3)
  outline = coat(coat(transparent, shadow_ink, shadow * 0.4), dark_ink, coverage(walls, pixel_size))
  coat(outline, stone, coverage(walls + 0.02 + pixel_size * 1.6, pixel_size))
}

fn Paving.tunnel_walls(self, at: Vec2, pixel_size: F32) -> Rgba {
  pen = 0.06 + pixel_size * 0.5
  walls = coverage(abs(@past_the_side(at) - 0.08) - pen, pixel_size)
  from_portal = min((at - @segment.from).length(), (at - @segment.to).length())
  portals = coverage(abs(from_portal - 0.45) - 0.13, pixel_size)
  bore = max(walls * dashes(@along(at), 0.6, 0.36, pixel_size), portals)
  coat(transparent, dark_ink, bore * coverage(@past_the_end(at), pixel_size))
}

// A spiral's loops lie one above another, so they're drawn as a round tower with a stone rim. Its
// well grows darker toward the middle.
fn Paving.tower(self, at: Vec2, pixel_size: F32) -> Rgba {
  (offset, pen) = (at - @segment.coil_center(), 0.05 + pixel_size * 0.5)
  past_the_rim = offset.length() - tower_radius
  shadow = coverage((offset - vec2(0.45, 0.45)).length() - coil_radius - 0.3, 0.4)
  well = mulberry * (0.25 + 0.75 * offset.length() / coil_radius)
  casing = min(@distance(at) - 0.06 - pixel_size * 0.7, @distance_to_coil(at) - 0.05)

  var paint = coat(transparent, shadow_ink, shadow * 0.5)
  paint = coat(paint, dark_ink, coverage(past_the_rim - pen, pixel_size))
  paint = coat(paint, stone, coverage(past_the_rim, pixel_size))
  paint = coat(paint, dark_ink, coverage(past_the_rim + 0.15, pixel_size))
  paint = coat(paint, well, coverage(past_the_rim + 0.19, pixel_size))
  coat(paint, dark_ink, coverage(casing, pixel_size))
}

// On the tower, the road winds to its right like a snail's shell, and tapers toward the middle.
fn Paving.distance_to_coil(self, at: Vec2) -> F32 {
  (offset, ahead) = (at - @segment.coil_center(), @segment.direction())
  first_pass = fract(offset.dot(ahead).atan2(-ahead.cross(offset)) / 6.2832)
  var nearest: F32 = 9
  for whole_turns in 0..2 {
    wound = (first_pass + F32(whole_turns)) / 2
    radius = coil_radius * (1 - wound * wound * 0.3 - wound * 0.7)
    nearest = min(nearest, abs(offset.length() - radius) - @half_width * (0.85 - wound * 0.5))
  }

  nearest
}
