// Horses and carts.
import gpu
import graphics { RenderPass }
import shading { Quad, Rgba, Vec2, srgb, transparent, vec2 }
import ../world/carts { Cart, cart_on }
import ../world/sheet { Sheet }
import ./ink { coat, coverage, distance_to_box, distance_to_segment }

const chestnut = srgb(0x4a2a16)
const wagon_blue = srgb(0x17408b)
const hay = srgb(0xf6dd7a)

// Carts are drawn far larger than life, as the symbols on a map are.
const scale = 1.3

pub fn draw_carts(edit pass: RenderPass, map: Sheet, pixel_size: F32) {
  pass.draw_quads(
    gpu.Buffer.of(map.roads.filter_map(road => cart_on(road, map.time))),
    :premultiplied,
    cart => Quad.square(cart.at, 1.3 * scale),
    (pixel, cart) => cart_color(cart, (pixel.position_2d() - cart.at) / scale, pixel_size / scale),
  )
}

fn cart_color(cart: Cart, offset: Vec2, pixel_size: F32) -> Rgba {
  at = vec2(cart.facing.dot(offset), cart.facing.cross(offset))
  horse = min(
    distance_to_segment(at, vec2(0.66, 0), vec2(0.92, 0)) - 0.13,
    distance_to_segment(at, vec2(0.4, 0), vec2(1.18, 0)) - 0.06,
  )
  wheels = distance_to_box(at.abs() - vec2(0.23, 0.33), vec2(0.16, 0.05))
  wagon = distance_to_box(at, vec2(0.44, 0.28))
  team = coat(transparent, chestnut, coverage(min(horse, wheels), pixel_size))
  load = if cart.is_loaded { hay } else { wagon_blue * 3 }
  coat(
    coat(team, wagon_blue, coverage(wagon, pixel_size)),
    load,
    coverage(wagon + 0.09, pixel_size),
  )
}
