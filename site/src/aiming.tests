// Aiming and using the tool by the keys.
import shading { vec2 }
import test_tabs { BrowserTab, css, wait }
import ./rules/grid { Peg }
import ./support/looking { our_map }
import ./support/opening { open_map }
import ./support/panel { await_answers, cells, news }
import ./support/playing { aim_at, kept }

with test_tabs

test "a farm can be placed with the keys" {
  set_time_limit(8m)
  tab = open_map(has_gpu: true)
  for key in ["down", "down", "down", "enter"] { tab.press_in(our_map, key) }
  wait(200ms)
  expect news(tab) == "Surveying for Thornfold…"
}

test "holding Enter places one farm, wherever the pointer goes while it repeats" {
  set_time_limit(8m)
  tab = open_map()
  tab.focus(our_map)
  aim_at(tab, vec2(80, 24))
  tab.key_down("enter")
  aim_at(tab, vec2(100, 32))
  for _ in 0..5 {
    wait(100ms)
    tab.key_repeat("enter")
  }

  tab.key_up("enter")
  wait(200ms)
  expect tab.count(css(".toast")) == 0
  await_answers(tab)
  expect cells(tab) == ["1. Thornfold", "1,511"] and kept(tab).farms == [Peg { x: 80, y: 24 }]
}

fn shows_the_aim(tab: BrowserTab) -> Bool {
  (map, ring) = (tab.bounding_box(our_map), tab.bounding_box(css(".ring")))
  map.x <= ring.x <= map.x + map.width - ring.width
    and map.y <= ring.y <= map.y + map.height - ring.height
}

test "an enlarged map follows the arrow keys" {
  set_time_limit(8m)
  tab = open_map()
  tab.click("Zoom in")
  for _ in 0..25 { tab.press_in(our_map, "left") }
  expect shows_the_aim(tab)
}

// The zoom changes between one key and the next, as it does when someone tabs to its buttons.
test "the aim is in sight after any of the map's keys, at every edge and at any zoom" {
  set_time_limit(8m)
  tab = open_map()
  for key in ["left", "up", "right", "down"] {
    for _ in 0..2 {
      tab.click("Zoom in")
      for _ in 0..33 {
        tab.press_in(our_map, key)
        expect shows_the_aim(tab)
      }
    }

    tab.click("Show all")
    tab.click("Zoom in")
    tab.press_in(our_map, "enter")
    expect shows_the_aim(tab)
    tab.click("Show all")
  }
}

test "with Shift, the arrow keys aim at the very next peg" {
  set_time_limit(8m)
  tab = open_map()
  tab.press_in(our_map, "down")
  before = tab.bounding_box(css(".ring"))
  tab.press("shift+right")

  // The ring is two pegs wide.
  expect 0.4 < (tab.bounding_box(css(".ring")).x - before.x) / before.width < 0.6
}
