// All of the map that only changes with the land. It's costly to draw, so it's kept in a texture.
import gpu
import graphics { Extent, Grid, Sampler, Texture }
import shading { Camera2d }
import ../rules/land { Land }
import ./ground { Ground, ground_of }
import ./relief { paper, relief_color }
import ./streams { Rill, draw_streams, streams_of }
import ./woods { Tree, draw_woods, woods_of }

pub type Backdrop {
  country: Land,
  pub readonly cells: Grid<Ground>,
  rills: gpu.Buffer<Rill>,
  trees: gpu.Buffer<Tree>,
  camera: Camera2d? = none,
  pub readonly picture: Texture,
}

pub fn Backdrop.new(country: Land) -> Backdrop {
  cells = ground_of(country)
  Backdrop {
    country,
    rills: gpu.Buffer.of(streams_of(country)),
    trees: woods_of(cells),
    cells,
    picture: blank(1, 1),
  }
}

pub fn blank(width: Extent, height: Extent) -> Texture {
  graphics.create_texture_by_drawing(
    width,
    height,
    paper.opaque(),
    (edit _) => {},
    format: :rgba8,
    sampler: Sampler { mipmaps: false },
  )
}

// Draws the picture again if anything that it shows has changed.
pub fn Backdrop.refresh(edit self, country: Land, camera: Camera2d, width: Extent, height: Extent) {
  if country != @country { self = Backdrop { ..Backdrop(country), picture: @picture } }
  if (width, height) != (@picture.width, @picture.height) {
    (@picture, @camera) = (blank(width, height), none)
  }

  if @camera == camera { return }
  @camera = camera
  pixel_size = camera.size.y / F32(height)
  @picture.redraw(none, (edit pass) => {
    pass.camera = camera
    pass.fill(pixel => relief_color(@cells, pixel.position_2d(), pixel_size))
    draw_woods(edit pass, @trees, pixel_size)
    draw_streams(edit pass, @rills, @cells, pixel_size)
  })
}
