// Draws one map on its canvas, from the ground up.
import browser
import graphics { Extent, Frame, Texture }
import shading { Camera2d }
import ../world/sheet { Sheet }
import ./backdrop { Backdrop, blank }
import ./buildings { draw_buildings }
import ./clouds { draw_cloud_shadows }
import ./fields { draw_fields }
import ./margin { draw_margin, whole_page }
import ./relief { paper }
import ./roads { draw_roads }
import ./surveying { draw_pins, draw_survey, draw_unpaid_lines }
import ./traffic { draw_carts }

pub fn draw_map(canvas: HTMLCanvasElement, map: Sheet, camera: Camera2d, edit scenery: Backdrop) {
  frame = Frame(canvas)
  pixel_size = camera.size.y / F32(frame.height)
  scenery.refresh(map.county.roads.land, camera, frame.width, frame.height)
  frame.render_to_screen(paper, (edit pass) => {
    pass.camera = camera
    pass.fill(pixel => scenery.picture.load(pixel.column(), pixel.row()).rgb())
    draw_fields(edit pass, map, scenery.cells, pixel_size)
    draw_cloud_shadows(edit pass, map.time)
    draw_survey(edit pass, map, pixel_size)
    draw_unpaid_lines(edit pass, map, pixel_size)
    draw_roads(edit pass, map, pixel_size)
    draw_carts(edit pass, map, pixel_size)
    draw_buildings(edit pass, map, pixel_size)
    draw_pins(edit pass, map, pixel_size)
  })
}

// The whole map and its margin, with nothing that moves.
pub fn draw_print(map: Sheet, width: Extent, height: Extent) -> Texture {
  pixel_size = whole_page.size.y / F32(height)
  var scenery = Backdrop(map.county.roads.land)
  scenery.refresh(map.county.roads.land, whole_page, width, height)
  picture = blank(width, height)
  picture.redraw(none, (edit pass) => {
    pass.camera = whole_page
    pass.fill(pixel => scenery.picture.load(pixel.column(), pixel.row()).rgb())
    draw_fields(edit pass, map, scenery.cells, pixel_size)
    draw_unpaid_lines(edit pass, map, pixel_size)
    draw_roads(edit pass, map, pixel_size)
    draw_buildings(edit pass, map, pixel_size)
    draw_pins(edit pass, map, pixel_size, is_still: true)
    draw_margin(edit pass, pixel_size)
  })

  picture
}
