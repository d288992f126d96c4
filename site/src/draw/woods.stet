// Woods, which are drawn tree by tree. They keep to the slopes below the tree line.
import gpu
import graphics { Grid, RenderPass }
import shading { Quad, Rgb, Rgba, Vec2, noise, random, smoothstep, srgb, transparent, vec2 }
import ../world/places { map_size }
import ./ground { Ground, ground_at }
import ./ink { coat, coverage, shadow_ink }
import ./relief { light, rockiness }

const spruce = srgb(0x6f9c72)
const larch = srgb(0x9fbb78)

// There's a site for a tree in each cell of a grid this size.
const sites_across = 280
const sites_down = 210

// The radius is zero where nothing grows.
pub data Tree { at: Vec2, radius: F32, color: Rgb }

pub fn woods_of(cells: Grid<Ground>) -> gpu.Buffer<Tree> {
  gpu.Buffer.filled_by(sites_across * sites_down, k => {
    site = vec2(F32(k % sites_across) + random(k *% 4), F32(k / sites_across) + random(k *% 4 +% 1))
    at = site / vec2(sites_across, sites_down) * map_size
    here = ground_at(cells, at)
    vigor = random(k *% 4 +% 2)
    radius = if random(k *% 4 +% 3) < density(here, at) { 0.27 - vigor * 0.1 } else { 0 }
    Tree { at, radius, color: spruce.mix(larch, vigor * vigor) * (light(here, at) + 0.1) }
  })
}

fn density(here: Ground, at: Vec2) -> F32 {
  patches = noise(at * 0.09 + here.height * 0.01) + noise(at * 0.3) * 0.3
  liking = patches + min(here.slope().length(), 0.45) * 1.3 - here.prominence * 0.04
  smoothstep(1.08, 1.3, liking) * smoothstep(2, 5, here.height) * smoothstep(165, 115, here.height)
    * (1 - rockiness(here))
}

pub fn draw_woods(edit pass: RenderPass, trees: gpu.Buffer<Tree>, pixel_size: F32) {
  pass.draw_quads(
    trees,
    :premultiplied,
    tree => Quad.square(tree.at, tree.radius * 2),
    (pixel, tree) => tree.color_at(pixel.position_2d() - tree.at, pixel_size),
  )
}

fn Tree.color_at(self, offset: Vec2, pixel_size: F32) -> Rgba {
  shadow = coverage((offset - @radius * 0.5).length() - @radius, 0.15)
  crown = @color * (1 - (offset.x + offset.y) * 1.1)
  coat(
    coat(transparent, shadow_ink, shadow * 0.24),
    crown,
    coverage(offset.length() - @radius, pixel_size),
  )
}
