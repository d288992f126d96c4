// Taking back brush strokes, in the country that the page opens with.
import random
import shading { Vec2, vec2 }
import test_tabs { BrowserTab, css, wait }
import ./rules/grid { Peg }
import ./rules/land { Land }
import ./support/landmarks { in_the_lake }
import ./support/looking { color_of, draw, our_map, pixel_of, while_drawing }
import ./support/opening { open_map, reload }
import ./support/panel { await_answers, cells, money, news, prices }
import ./support/playing {
  aim_at, choose_file, heights, kept, place, press, sculpt, undo, while_pressing,
}
import ./world/saved_map { SavedMap }
import ./world/world { World }

with test_tabs

const by_the_town = vec2(66, 30)
const far_from_roads = vec2(100, 75)

test "an undone hill leaves every height as it began, and a map that isn't blank" {
  set_time_limit(8m)
  tab = open_map()
  opening = heights(tab)
  expect tab.is_disabled("Undo")
  sculpt(tab, "Raise", by_the_town)
  expect heights(tab) != opening
  undo(tab)
  expect heights(tab) == opening and tab.is_disabled("Undo")

  if each(false, true) { reload(tab) }
  tab.click("New country")
  expect tab.is_visible("Leave this country?")
  tab.click("Cancel")
  place(tab, [vec2(80, 24)])
  expect prices(tab) == ["1,511"]
}

// Clouds drift over the land, so a place's color is never quite the same twice.
fn places_changed(tab: BrowserTab, places: [Vec2], greens: [F64]) -> Int {
  List
    .filled_by(places.size, k => (greenness(tab, places[k]) - greens[k]).abs())
    .count(by => by > 0.02)
}

fn greenness(tab: BrowserTab, spot: Vec2) -> F64 {
  color = color_of(tab, spot)
  F64(color.g) / F64(color.r + color.g + color.b)
}

test "the hill goes from the picture, and the woods and streams come back" {
  set_time_limit(8m)
  tab = open_map(has_gpu: true)
  places = List.filled_by(100, k => by_the_town + vec2(F32(k % 10), F32(k / 10)) * 1.5 - 7)
  greens = places.map(spot => greenness(tab, spot))
  tab.click("Raise")
  while_pressing(tab, by_the_town, () => {
    wait(2s)
    draw(tab)
  })

  expect places_changed(tab, places, greens) > 20
  while_drawing(tab, () => tab.click("Undo"))
  expect places_changed(tab, places, greens) == 0
}

test "a farm after an undo is priced on the land without the hill" {
  set_time_limit(20m)
  tab = open_map([vec2(80, 24)])
  sculpt(tab, "Raise", by_the_town)
  undo(tab)
  place(tab, [vec2(100, 32)])
  expect prices(tab) == ["1,511", "4,934"]
}

test "an undo passes over a farm and a grant, with the Farm tool chosen, and stops the settlers" {
  set_time_limit(8m)
  tab = open_map()
  opening = heights(tab)
  sculpt(tab, "Raise", far_from_roads)
  place(tab, [vec2(80, 24)])
  tab.click("Grant 5,000")
  tab.click("Let settlers come")
  expect tab.attribute("Farm", "aria-pressed") == "true" and kept(tab).settlers_may_come
  undo(tab)
  expect heights(tab) == opening and cells(tab) == ["1. Thornfold", "1,511"]
  expect money(tab) == "53,489 crowns left of 55,000"
  expect not tab.is_checked("Let settlers come") and not kept(tab).settlers_may_come
}

test "a short farm is surveyed again after an undo, and is as short as it was" {
  set_time_limit(20m)
  tab = open_map([vec2(64, 80), vec2(37, 5)])
  expect prices(tab) == ["27,882", "6,975 short"]
  sculpt(tab, "Raise", vec2(37, 5))
  await_answers(tab)
  expect prices(tab)[1].replace(",", "").strip_suffix(" short")?.to_int() is some(missing)
    and missing > 14_000

  tab.click("Undo")
  wait(200ms)
  expect news(tab) == "Surveying for Ashthwaite…"
  await_answers(tab)
  expect prices(tab) == ["27,882", "6,975 short"]
}

fn expect_no_route(tab: BrowserTab) {
  await_answers(tab)
  expect news(tab) == "Thornfold is cut off by water, and no road can reach it at any price."
  expect cells(tab) == ["1. Thornfold", "no route"]
  expect tab.texts(css(".label strong")) == ["no route"]
}

test "a farm that an undo leaves in the lake has no route, even after a grant or a reload" {
  set_time_limit(20m)
  tab = open_map()
  sculpt(tab, "Raise", in_the_lake)
  press(tab, in_the_lake)
  tab.press("ctrl+z")
  expect_no_route(tab)
  expect money(tab) == "50,000 crowns left of 50,000"

  tab.click("Grant 5,000")
  expect_no_route(tab)
  reload(tab)
  expect_no_route(tab)
  expect money(tab) == "55,000 crowns left of 55,000"
}

// No frame comes between one stroke's end and the next one's beginning.
test "of 21 brief strokes, the last 20 can be undone, even after a press that changed nothing" {
  set_time_limit(8m)
  tab = open_map()
  tab.click("Raise")
  var lands = List<Land>()
  for _ in 0..21 {
    press(tab, far_from_roads, held: 200ms)
    lands.push(heights(tab))
  }

  // This is in the window, but the brush reaches no peg from it.
  press(tab, vec2(100, 115), held: 200ms)
  for k in reverse 0..20 {
    undo(tab)
    expect heights(tab) == lands[k] and lands[k] != lands[k + 1]
  }

  expect tab.is_disabled("Undo")
}

test "a reload, an opened map and a new country have nothing to undo" {
  set_time_limit(8m)
  tab = open_map()
  sculpt(tab, "Raise", by_the_town)
  one_hill = heights(tab)
  sculpt(tab, "Raise", far_from_roads)
  undo(tab)
  reload(tab)
  expect heights(tab) == one_hill and tab.is_disabled("Undo")

  for is_opened in [true, false] {
    sculpt(tab, "Raise", far_from_roads)
    tab.click("Save a copy")
    expect tab.is_enabled("Undo")
    if is_opened { choose_file(tab, tab.downloads()[0].body) } else { tab.click("New country") }
    tab.click("Leave")
    wait(200ms)
    expect tab.is_disabled("Undo")
  }
}

test "a stroke that's held while a map is opened goes on in that map, and can be undone there" {
  set_time_limit(8m)
  tab = open_map()
  other = SavedMap.of(World(5), false)
  tab.click("Raise")
  (x, y) = pixel_of(tab, far_from_roads)
  tab.finger_down(our_map, x, y)
  wait(500ms)
  choose_file(tab, other.text())
  tab.press_in("Leave", "enter")
  wait(500ms)
  expect kept(tab).seed == other.seed and tab.is_disabled("Undo")

  tab.finger_up()
  expect heights(tab) != other.land
  undo(tab)
  expect heights(tab) == other.land and tab.is_disabled("Undo")
}

test "a drag that goes over the panel and comes back is one stroke, and can't be undone midway" {
  set_time_limit(8m)
  tab = open_map()
  opening = heights(tab)
  by_key = each(false, true)
  tab.click("Raise")
  aim_at(tab, far_from_roads)
  tab.focus(our_map)
  if by_key { tab.key_down("enter") } else { tab.pointer_down() }
  wait(500ms)
  expect tab.is_disabled("Undo")
  tab.point_at(css(".budget"), 20, 20)
  wait(500ms)
  aim_at(tab, by_the_town)
  if by_key { tab.key_repeat("enter") }
  wait(500ms)
  expect tab.is_disabled("Undo")
  if by_key { tab.key_up("enter") } else { tab.pointer_up() }
  expect heights(tab).height(Peg { x: 66, y: 30 }) > opening.height(Peg { x: 66, y: 30 })
  undo(tab)
  expect heights(tab) == opening and tab.is_disabled("Undo")
}

fn press_keys(tab: BrowserTab, keys: Str) {
  tab.press(keys)
  wait(200ms)
}

test "a stroke by Enter buys no road and can't be undone, while the pointer is over the panel" {
  set_time_limit(8m)
  comes_back = each(true, false)
  tab = open_map()
  opening = heights(tab)
  press(tab, vec2(80, 24))
  tab.click("Raise")
  tab.focus(our_map)
  aim_at(tab, vec2(78, 27))
  tab.key_down("enter")
  wait(2s)
  tab.point_at(css(".budget"), 20, 20)
  wait(6s)
  press_keys(tab, "ctrl+z")
  expect prices(tab) == ["waiting"] and tab.is_disabled("Undo")

  // An undo would have been kept at once, and counts as a dab.
  expect kept(tab).dabs == 0
  if comes_back { aim_at(tab, vec2(78, 27)) }
  wait(200ms)
  tab.key_up("enter")
  expect heights(tab) != opening
  tab.press("ctrl+z")
  await_answers(tab)
  expect heights(tab) == opening and tab.is_disabled("Undo")
  expect prices(tab) == ["1,511"] and money(tab) == "48,489 crowns left of 50,000"
}

type Distraction = leave | come_back | click | touch | cancel_touch | pinch | repeat | arrow | undo

fn distract(tab: BrowserTab, distraction: Distraction) {
  match distraction {
    :leave => tab.point_at(css(".budget"), 20, 20)
    :come_back => aim_at(tab, by_the_town)
    :click => tab.click(our_map)
    :touch => tab.tap(our_map)
    :cancel_touch => {
      tab.finger_down(our_map, 500, 500)
      tab.cancel_touch()
    }
    :pinch => {
      for finger in 1..=2 {
        tab.finger_down(our_map, F64(finger * 300), 500, finger: finger)
      }

      for finger in 1..=2 { tab.finger_up(finger: finger) }
    }
    :repeat => tab.key_repeat("enter")
    :arrow => tab.press("left")
    :undo => tab.press("ctrl+z")
  }
}

// The farm's survey would take under two seconds, and each stroke starts it again.
test "whatever else is done, a stroke by Enter lasts until it's let go or the map loses the focus" {
  set_time_limit(20m)
  tab = open_map()
  opening = heights(tab)
  press(tab, vec2(80, 24))
  tab.click("Raise")
  var rng = random.new(1), distractions: List<Distraction> = Distraction.all
  for round in 0..6 {
    aim_at(tab, vec2(78, 27))
    tab.focus(our_map)
    tab.key_down("enter")
    wait(200ms)
    rng.shuffle(edit distractions)
    for distraction in distractions {
      distract(tab, distraction)
      wait(2s)
      expect prices(tab) == ["waiting"] and tab.is_disabled("Undo")
    }

    loses_focus = round % 2 == 1
    if loses_focus { tab.focus("Raise") } else { tab.key_up("enter") }
    expect heights(tab) != opening and tab.is_enabled("Undo")
    press_keys(tab, "ctrl+z")
    expect heights(tab) == opening and tab.is_disabled("Undo")
    if loses_focus { tab.key_up("enter") }
  }
}

test "choosing a tool ends a stroke, and Enter's repeats don't begin another" {
  set_time_limit(8m)
  tab = open_map()
  opening = heights(tab)
  tab.click("Raise")
  (x, y) = pixel_of(tab, far_from_roads)
  tab.finger_down(our_map, x, y)
  wait(500ms)
  tab.press_in("Lower", "space")
  hill = heights(tab)
  expect hill != opening and tab.is_enabled("Undo")
  wait(500ms)
  tab.finger_up()

  // Enter is still down when the map gets the focus back.
  tab.point_at(css(".budget"), 20, 20)
  tab.focus(our_map)
  tab.key_down("enter")
  tab.focus("Lower")
  tab.focus(our_map)
  aim_at(tab, far_from_roads)
  tab.key_repeat("enter")
  wait(500ms)
  tab.key_up("enter")
  expect heights(tab) == hill
  undo(tab)
  expect heights(tab) == opening and tab.is_disabled("Undo")
}

test "the keys undo a held, a keyed and a dragged stroke, latest first, but not during one" {
  set_time_limit(8m)
  keys = each("ctrl+z", "meta+z")
  tab = open_map()
  var lands: List<Land> = [heights(tab)]
  sculpt(tab, "Raise", by_the_town)
  lands.push(heights(tab))

  tab.click("Lower")
  aim_at(tab, vec2(70, 26))
  tab.focus(our_map)
  tab.key_down("enter")
  for _ in 0..4 {
    wait(500ms)
    tab.key_repeat("enter")
  }

  tab.key_up("enter")
  lands.push(heights(tab))

  tab.click("Smooth")
  while_pressing(tab, vec2(90, 28), () => {
    for k in 1..=10 {
      wait(200ms)
      aim_at(tab, vec2(90, 28).mix(vec2(100, 32), F32(k) / 10))
      if k == 5 { tab.press(keys) }
    }
  })

  for before in lands.reversed() {
    expect heights(tab) != before
    press_keys(tab, keys)
    expect heights(tab) == before
  }

  // An undo would have stopped the settlers.
  tab.click("Let settlers come")
  press_keys(tab, keys)
  expect heights(tab) == lands[0] and tab.is_checked("Let settlers come")
}

test "the keys work wherever the focus is, even before the next frame, and no others undo" {
  set_time_limit(8m)
  tab = open_map([vec2(80, 24)])
  opening = heights(tab)
  tab.click("Raise")
  for target in [our_map, Text("Raise"), Text("Let settlers come"), Text("Undo")] {
    press(tab, far_from_roads, held: 200ms)
    tab.press_in(target, "ctrl+z")
    wait(200ms)
    expect heights(tab) == opening
  }

  press(tab, far_from_roads, held: 200ms)
  tab.click(css(".ledger td", text: "1,511"))
  for keys in ["z", "ctrl+shift+z", "ctrl+y"] { press_keys(tab, keys) }
  tab.click("New country")
  press_keys(tab, "ctrl+z")
  tab.click("Cancel")
  expect heights(tab) != opening
  tab.click(css(".ledger td", text: "1,511"))
  press_keys(tab, "ctrl+z")
  expect heights(tab) == opening
}

test "there's no undo while comparing, and a stroke can still be undone afterward" {
  set_time_limit(20m)
  tab = open_map([vec2(80, 24), vec2(100, 32)])
  opening = heights(tab)
  sculpt(tab, "Raise", far_from_roads)
  hill = heights(tab)

  // The first press comes before the frame that shows the comparison.
  tab.click("Compare with another order")
  for _ in 0..2 { press_keys(tab, "ctrl+z") }
  expect not tab.is_visible("Undo") and tab.count(css("canvas")) == 2 and heights(tab) == hill

  tab.click("Back to one map")
  wait(200ms)
  expect tab.is_visible("Undo") and heights(tab) == hill
  if each(true, false) { undo(tab) } else { press_keys(tab, "ctrl+z") }
  expect heights(tab) == opening and money(tab) == "43,555 crowns left of 50,000"
}
