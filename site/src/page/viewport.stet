// Which part of the map a canvas shows.
import shading { Camera2d, Vec2, vec2 }
import extra/gestures { Motion }
import extra/zoomable/zoom { Extent, Zoom, point_at }
import ../world/places { map_size }

pub const closest_zoom = 4.0

// The map is printed on a sheet with a margin this many pegs wide.
const margin = 2.5
const sheet_size = map_size + margin * 2

// The size is in CSS pixels, as a pointer's position is.
pub data Viewport { width: F64 = 1, height: F64 = 1, zoom: Zoom = Zoom() }

fn Viewport.extents(self) -> (Extent, Extent) {
  sheet = sheet_size.to_f64()
  fit = min(@width / sheet.x, @height / sheet.y)
  (Extent(@width, sheet.x * fit), Extent(@height, sheet.y * fit))
}

// The size of the names' type, in pixels.
pub fn Viewport.type_size(self) -> F64 { (min(@width, @height) * 0.017).clamp(12.0, 16.0) }

// The same in pegs, or a little more. It changes in steps, so that the names aren't placed again at
// every frame of a pinch.
pub fn Viewport.em(self) -> F32 {
  scale = (@zoom.scale * 4.0).floor() / 4.0
  F32(@type_size() / (@extents().0.picture * scale)) * sheet_size.x
}

pub fn Viewport.follow(edit self, motion: Motion) {
  (across, down) = @extents()
  @zoom.follow(motion, across, down, closest_zoom)
}

// Pans by as little as it takes to show a place, and the two pegs around it.
pub fn Viewport.bring_into_view(edit self, place: Vec2) {
  seen = @camera()
  nearest_shown = place.max(seen.top_left + 2).min(seen.top_left + seen.size - 2)
  shift = ((nearest_shown - place) / seen.size).to_f64()
  @follow(Motion { x: 0, y: 0, dx: shift.x * @width, dy: shift.y * @height })
}

pub fn Viewport.place_under(self, x: F64, y: F64) -> Vec2 {
  (across, down) = @extents()
  on_sheet = vec2(
    F32(point_at(x, @zoom.x, @zoom.scale, across)),
    F32(point_at(y, @zoom.y, @zoom.scale, down)),
  )
  on_sheet * sheet_size - margin
}

pub fn Viewport.camera(self) -> Camera2d {
  top_left = @place_under(0, 0)
  Camera2d { top_left, size: @place_under(@width, @height) - top_left }
}

// Where a place is drawn, from (0, 0) at the canvas's top left corner to (1, 1).
pub fn Viewport.fraction_at(self, place: Vec2) -> Vec2 {
  seen = @camera()
  (place - seen.top_left) / seen.size
}
