// Telling a pinch from a stroke or a tap.
import shading { vec2 }
import test_tabs { BrowserTab, wait }
import ./looking { our_map, pixel_of }
import ./playing { heights, open_with, sculpt, undo }
import ./rules/grid { Peg }

with test_tabs

fn is_zoomed_in(tab: BrowserTab) -> Bool { tab.attribute("Zoom out", "aria-disabled") != "true" }

test "a pinch only zooms, but a second finger that comes a second late ends a stroke" {
  set_time_limit(8m)
  gap = each(50ms, 1s)
  tab = open_with([])
  opening = heights(tab)
  sculpt(tab, "Raise", vec2(100, 75))
  one_hill = heights(tab)
  expect not is_zoomed_in(tab)

  tab.click("Raise")
  tab.set_frame_rate(60)
  wait(200ms)
  (x, y) = pixel_of(tab, vec2(66, 30))
  tab.finger_down(our_map, x, y)
  wait(gap)
  tab.finger_down(our_map, x + 40.0, y, finger: 2)
  tab.finger_move(our_map, x + 100.0, y, finger: 2)
  wait(200ms)
  for finger in 1..=2 { tab.finger_up(finger: finger) }
  wait(200ms)
  expect is_zoomed_in(tab)
  if gap == 1s {
    expect heights(tab).height(Peg { x: 66, y: 30 }) > opening.height(Peg { x: 66, y: 30 }) + 200
    undo(tab)
  }

  expect heights(tab) == one_hill
  undo(tab)
  expect heights(tab) == opening and tab.is_disabled("Undo")
}
