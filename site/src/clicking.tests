// Double clicks on buttons that go from under the pointer.
import shading { vec2 }
import test_tabs { BrowserTab, css, wait }
import ./rules/grid { Peg }
import ./support/landmarks { the_six }
import ./support/opening { open_map, resize }
import ./support/panel { await_answers, cells, money, prices }
import ./support/playing { choose_file, compare, heights, kept, press }

with test_tabs

const window = css("html")

// Returns the point of the window that was clicked.
fn click(tab: BrowserTab, button: Str, by_finger: Bool = false) -> (F64, F64) {
  box = tab.bounding_box(button)
  if by_finger { tab.tap(button) } else { tab.click(button) }
  (box.x + box.width / 2.0, box.y + box.height / 2.0)
}

// Presses whatever is at this point of the window.
fn press_at(tab: BrowserTab, at: (F64, F64), by_finger: Bool = false, held: Duration = 0s) {
  if by_finger {
    tab.finger_down(window, at.0, at.1)
  } else {
    tab.point_at(window, at.0, at.1)
    tab.pointer_down()
  }

  wait(held)
  if by_finger { tab.finger_up() } else { tab.pointer_up() }
}

test "a double click on Back to one map buys nothing, and a click there a second later does" {
  set_time_limit(20m)
  tab = open_map(the_six[..2])
  resize(tab, 1390, 800)
  tab.set_frame_rate(20)
  var button = (0.0, 0.0)
  for (gap, by_finger) in [(80ms, false), (150ms, false), (400ms, false), (150ms, true)] {
    compare(tab)
    button = click(tab, "Back to one map", by_finger: by_finger)
    wait(gap)
    press_at(tab, button, by_finger: by_finger)
    wait(1s)
    expect tab.count(css("canvas")) == 1 and prices(tab) == ["1,511", "2,763"]
    expect money(tab) == "45,726 crowns left of 50,000"
  }

  press_at(tab, button)
  await_answers(tab)
  expect cells(tab)[4..] == ["3. Coldscar", "8,512"]
  expect kept(tab).farms.last() == Peg { x: 51, y: 72 }
  expect money(tab) == "37,214 crowns left of 50,000"
}

test "a tap elsewhere on the map places a farm, just after a click on Back to one map" {
  set_time_limit(20m)
  tab = open_map(the_six[..2])
  resize(tab, 1390, 800)
  compare(tab)
  tab.click("Back to one map")
  wait(150ms)
  press(tab, vec2(100, 32))
  await_answers(tab)
  expect cells(tab)[4..] == ["3. Coldscar", "4,934"]
  expect money(tab) == "40,792 crowns left of 50,000"
}

test "a double click on Cancel places no farm and raises no land" {
  set_time_limit(20m)
  tab = open_map(the_six[..2])
  resize(tab, 1920, 1080)
  opening = heights(tab)
  for tool in ["Farm", "Raise"] {
    tab.click(tool)
    tab.click("New country")
    button = click(tab, "Cancel")
    wait(100ms)
    press_at(tab, button, held: 100ms)
    wait(200ms)
    expect prices(tab) == ["1,511", "2,763"] and money(tab) == "45,726 crowns left of 50,000"
    expect heights(tab) == opening and tab.is_disabled("Undo")
  }
}

// Each of these has the map under it. "Dismiss" is on a message, such as a refused file's or
// farm's.
fn bring_up(tab: BrowserTab, button: Str) {
  match button {
    "Back to one map" => compare(tab)
    "Dismiss" => choose_file(tab, "")
    else => tab.click("New country")
  }
}

// How long after the click each press comes, in milliseconds, and how far across and down from it.
const presses = [(0, 0, 0), (490, 12, -14), (100, -19, 0), (510, 0, 0), (100, 15, -16)]

test "whatever the button, the tool or the pointer, a press counts unless it's soon after and near" {
  set_time_limit(20m)
  button = each("Back to one map", "Cancel", "Dismiss")
  tab = open_map(the_six[..2])
  resize(tab, 1920, 1080)
  for (tool, by_finger) in [("Farm", false), ("Farm", true), ("Raise", false), ("Smooth", true)] {
    for (gap, across, down) in presses {
      before = kept(tab)
      tab.click(tool)
      bring_up(tab, button)
      (x, y) = click(tab, button, by_finger: by_finger)
      wait(Duration.from_ms(gap))
      press_at(tab, (x + F64(across), y + F64(down)), by_finger: by_finger, held: 600ms)
      wait(200ms)

      is_refused = tab.is_visible("Dismiss")
      was_used = is_refused or kept(tab).farms != before.farms or heights(tab) != before.land
      expect was_used == (gap > 500 or across * across + down * down > 20 * 20)
      if is_refused { tab.click("Dismiss") }
      wait(600ms)
    }
  }
}
