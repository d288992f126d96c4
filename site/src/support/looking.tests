// Helpers for the tests that look at the page.
import shading { Vec2 }
import test_tabs { BrowserTab, TestColor, css, wait }

pub const our_map = css(".ours canvas")
pub const their_map = css(".theirs canvas")

// The relief is only drawn when it changes, and is kept after that. So a step that changes it has
// to be taken in here.
pub fn while_drawing(tab: BrowserTab, step: fn()) {
  tab.set_gpu_drawing(true)
  step()
  draw(tab)
}

pub fn draw(tab: BrowserTab) {
  tab.set_gpu_drawing(true)
  wait(100ms)
  tab.set_gpu_drawing(false)
}

// The sheet is 132 pegs by 100 with its margin, and is centered in its canvas.
pub fn pixel_of(tab: BrowserTab, place: Vec2) -> (F64, F64) {
  box = tab.bounding_box(our_map)
  scale = min(box.width / 132.0, box.height / 100.0)
  (
    box.width / 2.0 + (F64(place.x) - 63.5) * scale,
    box.height / 2.0 + (F64(place.y) - 47.5) * scale,
  )
}

pub fn color_of(tab: BrowserTab, place: Vec2) -> TestColor {
  (x, y) = pixel_of(tab, place)
  tab.color_at(our_map, x, y)
}

// The 25 pixels that are nearest to a place.
pub fn colors_around(tab: BrowserTab, place: Vec2) -> List<TestColor> {
  (x, y) = pixel_of(tab, place)
  List.filled_by(25, k => tab.color_at(our_map, x + F64(k % 5 - 2), y + F64(k / 5 - 2)))
}

// A row of pixels that runs east from a place.
pub fn colors_from(tab: BrowserTab, place: Vec2, count: Size) -> List<TestColor> {
  (x, y) = pixel_of(tab, place)
  List.filled_by(count, k => tab.color_at(our_map, x + F64(k), y))
}

pub fn is_blue(color: TestColor) -> Bool { color.b > color.r + 30 and color.b >= color.g }

pub fn is_green(color: TestColor) -> Bool { color.g > color.r and color.g > color.b + 10 }

pub fn is_red(color: TestColor) -> Bool { color.r > color.g + 60 and color.r > color.b + 60 }

pub fn is_violet(color: TestColor) -> Bool { color.b > color.r + 15 and color.r > color.g }

pub fn is_mulberry(color: TestColor) -> Bool { color.r > color.b + 10 and color.b > color.g + 10 }

pub fn is_golden(color: TestColor) -> Bool { color.r > color.g and color.g > color.b + 30 }
