// Telling a pinch from a stroke or a tap.
import shading { vec2 }
import test_tabs { BrowserTab, css, wait }
import ./page/hand { Tool }
import ./rules/grid { Peg }
import ./support/looking { our_map, pixel_of }
import ./support/opening { open_map }
import ./support/panel { is_zoomed_in }
import ./support/playing { heights, kept, press, sculpt, undo }

with test_tabs

test "a pinch only zooms, but a second finger that comes a second late ends a stroke" {
  set_time_limit(8m)
  gap = each(50ms, 1s)
  tab = open_map()
  opening = heights(tab)
  sculpt(tab, "Raise", vec2(100, 75))
  one_hill = heights(tab)
  expect not is_zoomed_in(tab)

  tab.click("Raise")
  tab.set_frame_rate(60)
  wait(200ms)
  (x, y) = pixel_of(tab, vec2(66, 30))
  tab.finger_down(our_map, x, y)
  wait(gap)
  tab.finger_down(our_map, x + 40.0, y, finger: 2)
  tab.finger_move(our_map, x + 100.0, y, finger: 2)
  wait(200ms)
  for finger in 1..=2 { tab.finger_up(finger: finger) }
  wait(200ms)
  expect is_zoomed_in(tab)
  if gap == 1s {
    expect heights(tab).height(Peg { x: 66, y: 30 }) > opening.height(Peg { x: 66, y: 30 }) + 200
    undo(tab)
  }

  expect heights(tab) == one_hill
  undo(tab)
  expect heights(tab) == opening and tab.is_disabled("Undo")
}

const off_the_map = css(".budget")

// Each finger lands on the map, or misses it.
fn land_on(tab: BrowserTab, target: Str, finger: Int) {
  (x, y) = if target == our_map { pixel_of(tab, vec2(80, 24)) } else { (0.0, 20.0) }
  tab.finger_down(target, x + F64(finger * 40), y, finger: finger)
}

test "no pinch changes anything that's kept, whatever the tool and wherever its fingers land" {
  set_time_limit(20m)
  tab = open_map()
  before = kept(tab)
  for tool in Tool.all {
    tab.click(tool.label)
    for (first, second) in [(our_map, our_map), (our_map, off_the_map), (off_the_map, our_map)] {
      for (gap, lifts) in [(0ms, [1, 2]), (120ms, [2, 1]), (245ms, [1, 2])] {
        land_on(tab, first, 1)
        wait(gap)
        land_on(tab, second, 2)
        for finger in lifts {
          wait(500ms)
          tab.finger_up(finger: finger)
        }

        wait(200ms)
        expect kept(tab) == before and tab.is_disabled("Undo")
      }
    }
  }

  tab.click("Let settlers come")
  for finger in 1..=2 {
    land_on(tab, our_map, finger)
    wait(200ms)
  }

  expect tab.is_checked("Let settlers come")
}

type Ending = lifted | canceled | joined

test "one finger sculpts just as the mouse does, however briefly and however it ends" {
  set_time_limit(20m)
  tab = open_map()
  (opening, top) = (heights(tab), Peg { x: 85, y: 24 })
  (x, y) = pixel_of(tab, vec2(85, 24))
  tab.click("Raise")
  for time in [0ms, 100ms, 200ms, 300ms, 1s] {
    press(tab, vec2(85, 24), held: time)
    by_mouse = heights(tab).height(top)
    if time > 0ms { undo(tab) }

    for ending in Ending.all.filter(ending => ending != :joined or time > 250ms) {
      tab.finger_down(our_map, x, y)
      wait(time)
      if ending == :joined {
        tab.finger_down(our_map, x + 40.0, y, finger: 2)
        wait(500ms)
        tab.finger_up(finger: 2)
      }

      if ending == :canceled { tab.cancel_touch() } else { tab.finger_up() }
      wait(100ms)

      // Each frame's dab is rounded in its own way.
      by_finger = heights(tab).height(top)
      expect by_finger > opening.height(top) and (time == 0ms or (by_finger - by_mouse).abs() <= 3)
      undo(tab)
      expect heights(tab) == opening and tab.is_disabled("Undo")
    }
  }

  // No frame comes between this touch and its undo.
  tab.tap(our_map)
  tab.press("ctrl+z")
  wait(200ms)
  expect heights(tab) == opening and tab.is_disabled("Undo")
}
