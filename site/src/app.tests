import shading { vec2 }
import test_tabs { BrowserTab, TestColor, becomes_true, css, wait }
import ./page/hand { Tool }
import ./support/forecasts { beside, county_with, longest, middle_of, road_only_in }
import ./support/looking {
  color_of, colors_around, colors_from, draw, is_blue, is_golden, is_green, is_mulberry, is_red,
  is_violet, our_map, pixel_of, while_drawing,
}
import ./support/opening { open_map, open_page }
import ./support/panel { await_answers, cells, money, news, outlays, prices, their_prices }
import ./support/playing { compare, press, while_pressing }
import ./world/centerline { Centerline }
import ./world/places { place_of }

with test_tabs

// These are places in the country that the page opens with.
const in_the_lake = vec2(25, 41)
const on_a_meadow = vec2(84, 52)
const in_the_woods = vec2(48, 57)
const west_of_a_stream = vec2(109, 41)
const on_the_snow = vec2(35.7, 5.5)
const over_the_river = vec2(62, 56)
const among_the_crags = vec2(100, 32)
const far_south = vec2(96, 90)
const up_north = vec2(80, 24)
const further_north = vec2(66, 20)

const lane_color = TestColor { r: 255, g: 253, b: 242, a: 255 }
const debt_color = TestColor { r: 200, g: 30, b: 46, a: 255 }

test "the map has a lake, meadows, woods, streams, snow and a margin, even after losing the GPU" {
  set_time_limit(8m)
  tab = open_map(has_gpu: true)
  for _ in 0..2 {
    expect is_blue(color_of(tab, in_the_lake))
    expect is_green(color_of(tab, on_a_meadow))
    expect colors_from(tab, in_the_woods, 30).any(color => color.g > color.r + 30)
    expect colors_from(tab, west_of_a_stream, 30).any(is_blue)
    expect color_of(tab, on_the_snow).b > 215
    expect color_of(tab, vec2(-2, 40)) == TestColor { r: 243, g: 236, b: 220, a: 255 }
    tab.lose_gpu(missing_for: 1s)
    tab.set_gpu_drawing(true)
    wait(2200ms)
    draw(tab)
  }
}

test "without a GPU, the page says what it needs" {
  tab = open_page()
  expect tab.is_visible("This page needs WebGPU.")
}

test "roads are drawn where they were bought, with parapets on a bridge and no surface in a tunnel" {
  set_time_limit(8m)
  shire = county_with([over_the_river, among_the_crags])
  tab = open_map(has_gpu: true)
  press(tab, over_the_river)
  press(tab, among_the_crags)
  wait(25s)
  draw(tab)
  for k in 3..shire.roads.pieces.size - 2 by 7 {
    piece = shire.roads.pieces[k]
    expect (color_of(tab, middle_of(piece)) == lane_color) == (piece.kind != :tunnel)
  }

  expect color_of(tab, beside(longest(shire, :bridge), 0.3)).r < 100
  tunnel = longest(shire, :tunnel)
  expect color_of(tab, middle_of(tunnel)) != lane_color
  expect colors_around(tab, middle_of(tunnel)).any(color => color.r < 90)
}

test "a new farm gets a pin, and a survey spreads from the town and not from the farm" {
  set_time_limit(8m)
  tab = open_map(has_gpu: true)
  (near_town, near_farm) = (vec2(75, 40), vec2(94, 86))
  expect not colors_from(tab, near_town, 60).any(is_violet)
  press(tab, far_south)
  wait(1500ms)
  draw(tab)
  expect color_of(tab, far_south) == TestColor { r: 91, g: 63, b: 168, a: 255 }
  expect colors_from(tab, near_town, 60).any(is_violet)
  expect not colors_from(tab, near_farm, 60).any(is_violet)
}

test "the town has its hall, and a farm gets a house and fields when its road arrives" {
  set_time_limit(8m)
  shire = county_with([over_the_river])
  last = shire.roads.pieces[shire.roads.pieces.size - 1]
  aside = beside(last, 1) - middle_of(last)
  tab = open_map(has_gpu: true)
  hall = color_of(tab, place_of(shire.roads.town))
  expect hall.g > hall.r + 60 and hall.b > hall.r + 50
  around_the_farm = List.filled_by(24, k => over_the_river + shading.direction(F32(k) * 0.26) * 2.4)
  expect not around_the_farm.any(place => is_golden(color_of(tab, place)))

  press(tab, over_the_river)
  wait(10s)
  draw(tab)
  expect is_red(color_of(tab, over_the_river + aside))
  expect around_the_farm.count(place => is_golden(color_of(tab, place))) >= 4
}

// How far along the line there's a load of hay, if it's within twenty pegs of the end.
fn hay_along(tab: BrowserTab, line: Centerline) -> F32? {
  List.filled_by(80, k => line.length - F32(k) / 4).first_where(distance => {
    line.stroke_at(distance) is some(stroke)
      and color_of(tab, stroke.to) == TestColor { r: 246, g: 221, b: 122, a: 255 }
  })
}

test "a cart takes hay down the road toward the town" {
  set_time_limit(8m)
  line = Centerline.of(county_with([over_the_river]).roads.pieces)
  tab = open_map(has_gpu: true)
  press(tab, over_the_river)
  wait(8s)
  draw(tab)
  first = hay_along(tab, line) else panic("there's no cart")
  wait(900ms)
  draw(tab)
  expect hay_along(tab, line) is some(later) and 2.5 < first - later < 4
}

test "the panel accounts for a road, and the map names its farm" {
  set_time_limit(8m)
  shire = county_with([over_the_river])
  tab = open_map(has_gpu: true)
  press(tab, over_the_river)
  wait(200ms)
  expect news(tab) == "Surveying for Thornfold…"
  wait(5s)
  expect cells(tab) == ["1. Thornfold", shire.spent.with_commas()]
  expect money(tab) == "{(50_000 - shire.spent).with_commas()} crowns left of 50,000"
  expect outlays(tab) == [
    "Roads {(shire.spent - 448).with_commas()} 1.4 km",
    "Bridges 448 80 m",
    "Tunnels 0 0 m",
    "Spirals 0 0 m",
  ]

  (x, y) = pixel_of(tab, over_the_river)
  label = tab.bounding_box(css(".label", text: "Thornfold"))
  expect label.x < x < label.x + label.width and y - 40.0 < label.y < y
}

test "the key has the three roads, a bridge, a tunnel, a spiral and a short farm's line" {
  tab = open_page()
  expect tab.texts(css(".key span"))
    == ["1 farm", "2 to 4", "5 or more", "Bridge", "Tunnel", "Spiral", "Short farm"]
  expect tab.count(css(".key svg")) == 4
}

test "a farm can't be put in the lake, on the margin or on a neighbor" {
  set_time_limit(8m)
  tab = open_map(has_gpu: true)
  for place in [in_the_lake, vec2(-2, 40), over_the_river, over_the_river + 1] { press(tab, place) }
  wait(200ms)
  expect tab.is_visible("A farm needs dry land.")
  expect tab.is_visible("That's off the edge of the map.")
  expect tab.is_visible("That's too close to a neighbor.")
  expect cells(tab) == ["1. Thornfold", "waiting"]
}

test "holding the pointer digs a lake, and raising the ground dries it again" {
  set_time_limit(8m)
  tab = open_map(has_gpu: true)
  for (tool, time) in [("Lower", 1s), ("Raise", 2s)] {
    tab.click(tool)
    while_pressing(tab, on_a_meadow, () => {
      wait(time)
      draw(tab)
    })

    expect is_blue(color_of(tab, on_a_meadow - 2)) == (tool == "Lower")
  }

  expect tab.is_visible("No farms yet.")
}

test "a farm can be placed with the keys" {
  set_time_limit(8m)
  tab = open_map(has_gpu: true)
  for key in ["down", "down", "down", "enter"] { tab.press_in(our_map, key) }
  wait(200ms)
  expect news(tab) == "Surveying for Thornfold…"
}

fn shows_the_aim(tab: BrowserTab) -> Bool {
  (map, ring) = (tab.bounding_box(our_map), tab.bounding_box(css(".ring")))
  map.x <= ring.x <= map.x + map.width - ring.width
    and map.y <= ring.y <= map.y + map.height - ring.height
}

test "an enlarged map follows the arrow keys" {
  set_time_limit(8m)
  tab = open_map()
  tab.click("Zoom in")
  for _ in 0..25 { tab.press_in(our_map, "left") }
  expect shows_the_aim(tab)
}

// The zoom changes between one key and the next, as it does when someone tabs to its buttons.
test "the aim is in sight after any of the map's keys, at every edge and at any zoom" {
  set_time_limit(8m)
  tab = open_map()
  for key in ["left", "up", "right", "down"] {
    for _ in 0..2 {
      tab.click("Zoom in")
      for _ in 0..33 {
        tab.press_in(our_map, key)
        expect shows_the_aim(tab)
      }
    }

    tab.click("Show all")
    tab.click("Zoom in")
    tab.press_in(our_map, "enter")
    expect shows_the_aim(tab)
    tab.click("Show all")
  }
}

test "with Shift, the arrow keys aim at the very next peg" {
  set_time_limit(8m)
  tab = open_map()
  tab.press_in(our_map, "down")
  before = tab.bounding_box(css(".ring"))
  tab.press("shift+right")

  // The ring is two pegs wide.
  expect 0.4 < (tab.bounding_box(css(".ring")).x - before.x) / before.width < 0.6
}

test "settlers come until the person places a farm, and a new country starts afresh" {
  set_time_limit(8m)
  tab = open_page()
  wait(1s)
  expect tab.texts(css(".label")) == ["Wethermere", "Thornfold"]
  press(tab, over_the_river)
  wait(100ms)
  expect not tab.is_checked("Let settlers come")
  tab.click("New country")
  tab.click("Leave")
  wait(100ms)
  expect tab.is_visible("No farms yet.") and not tab.is_visible("Wethermere")
}

test "a mountain that was raised isn't given up for a new country without asking" {
  set_time_limit(8m)
  tab = open_map()
  tab.click("Raise")
  press(tab, on_a_meadow, held: 200ms)
  wait(100ms)
  tab.click("New country")
  expect tab.is_visible("Leave this country?")
  tab.click("Cancel")
  wait(100ms)
  expect tab.is_visible("Wethermere")
}

// This is whether New country asks first, and whether a reload does.
fn asks_before_leaving(tab: BrowserTab) -> (Bool, Bool) {
  tab.click("New country")
  has_dialog = tab.is_visible("Leave this country?")
  if has_dialog { tab.click("Cancel") }
  wait(100ms)
  tab.reload()
  (has_dialog, tab.browser_messages() == ["Leave site?"])
}

test "New country asks first once any tool has been used, and not before, and a reload never does" {
  set_time_limit(8m)
  (tool, is_used) = (each(Tool.all), each(true, false))
  tab = open_map()
  tab.click(tool.label)
  if is_used { press(tab, on_a_meadow, held: 200ms) }
  wait(100ms)
  expect asks_before_leaving(tab) == (is_used, false)
}

test "the same farms in another order are drawn beside the first map, and priced" {
  set_time_limit(8m)
  (ours, theirs) = (county_with([up_north, further_north]), county_with([further_north, up_north]))
  tab = open_map(has_gpu: true)
  press(tab, up_north)
  expect tab.is_disabled("Compare with another order")
  press(tab, further_north)
  wait(100ms)
  while_drawing(tab, () => tab.click("Compare with another order"))
  wait(15s)
  draw(tab)

  for (place, is_ours) in [
    (road_only_in(ours, theirs), true),
    (road_only_in(theirs, ours), false),
  ] {
    (x, y) = pixel_of(tab, place)
    expect (tab.color_at(css(".ours canvas"), x, y).r > 220) == is_ours
    expect (tab.color_at(css(".theirs canvas"), x, y).r > 220) != is_ours
  }

  expect news(tab) == "The other order costs {theirs.spent - ours.spent} crowns more than yours."
  expect cells(tab).size == 6
  for k in 0..2 {
    expect prices(tab)[k] == ours.farms[k].paid()?.with_commas()
    expect their_prices(tab)[k] == theirs.farms[1 - k].paid()?.with_commas()
  }

  captions = tab.texts(css("figcaption"))
  expect captions[0].starts_with("Your order {ours.spent.with_commas()} crowns")
  expect captions[1].starts_with("The other order {theirs.spent.with_commas()} crowns")
  tab.press_in("Move Thornfold", "space")
  tab.press("left")
  tab.press("space")
  wait(8s)
  expect news(tab) == "The two orders cost the same."
  tab.click("Back to one map")
  wait(100ms)
  expect tab.count(css("canvas")) == 1
}

test "on a phone that's held sideways, the two captions don't run into each other" {
  set_time_limit(8m)
  tab = open_map([over_the_river, up_north])
  compare(tab)
  await_answers(tab)
  tab.resize(740, 360)
  expect not tab.overflows_horizontally(css("figcaption"))
}

// The maps share a backdrop and a viewport, so they have to be the same size.
test "in any window, nothing spills sideways, and the two maps are the same size" {
  set_time_limit(8m)
  tab = open_map([over_the_river, up_north])
  compare(tab)
  await_answers(tab)
  for width in [320, 390, 568, 740, 932, 1390] {
    for height in [320, 430, 559, 560, 800, 1200] {
      tab.resize(width, height)
      for part in ["html", "figcaption"] { expect not tab.overflows_horizontally(css(part)) }
      (ours, theirs) = (tab.bounding_box(our_map), tab.bounding_box(css(".theirs canvas")))
      expect (ours.width - theirs.width).abs() < 1.0 and (ours.height - theirs.height).abs() < 1.0
    }
  }
}

test "in any window, no button covers a map, and both maps can be enlarged" {
  set_time_limit(8m)
  tab = open_map([over_the_river, up_north])
  compare(tab)
  await_answers(tab)
  for count in [2, 1] {
    for (width, height) in [(320, 568), (740, 360), (740, 560), (1920, 1080), (1390, 800)] {
      tab.resize(width, height)
      maps = tab.bounding_boxes(css("canvas"))
      expect maps.size == count and not tab.overflows_horizontally(css("html"))
      expect tab.bounding_boxes(css("button"))
        .all(button => maps.all(map => not button.overlaps(map)))
    }

    for step in ["Zoom in", "Show all"] { tab.click(step) }
    if count == 2 { tab.click("Back to one map") }
    wait(100ms)
  }
}

test "one summit gets a spiral, and the next is told what's missing until that's granted" {
  set_time_limit(10m)
  summits = [vec2(64, 80), vec2(37, 5)]
  shire = county_with(summits)
  :short(line, missing) = shire.farms[1].answer else panic("two summits cost more than the budget")
  tab = open_map(has_gpu: true)
  for summit in summits { press(tab, summit) }
  expect becomes_true(60s, () => tab.count(css(".label strong")) == 1)
  draw(tab)
  expect tab.texts(css(".label strong")) == ["{missing.with_commas()} short"]
  expect color_of(tab, summits[1]) == debt_color
  expect line.pieces[..30].any(piece => color_of(tab, middle_of(piece)) == debt_color)
  spiral =
    shire.roads.pieces.first_where(piece => piece.kind == :spiral) else panic("there's no spiral")
  expect color_of(tab, middle_of(spiral)) == lane_color
  expect colors_around(tab, beside(spiral, 2.5)).any(is_mulberry)

  for _ in 0..missing.ceil_div(5000) { tab.click("Grant 5,000") }
  wait(200ms)
  expect news(tab) == "Surveying for Ashthwaite…"
  expect becomes_true(30s, () => not tab.is_visible("waiting"))
  expect tab.count(css(".label strong")) == 0
  expect prices(tab)[1] == line.price().with_commas()
}

test "a road that two farms share turns yellow, and the map can be enlarged" {
  set_time_limit(8m)
  farms = [over_the_river, vec2(56, 54)]
  bridge = middle_of(longest(county_with(farms), :bridge))
  tab = open_map(has_gpu: true)
  for farm in farms { press(tab, farm) }
  wait(8s)
  while_drawing(tab, () => tab.click("Zoom in"))

  // Everything is now twice as far from the middle of the map.
  middle = vec2(63.5, 47.5)
  expect color_of(tab, bridge * 2 - middle) == TestColor { r: 255, g: 211, b: 78, a: 255 }
  expect is_blue(color_of(tab, vec2(33, 44) * 2 - middle))
}

test "the shadows of clouds drift over the land" {
  set_time_limit(8m)
  tab = open_map(has_gpu: true)
  places = List.filled_by(192, k => vec2(F32(k % 16), F32(k / 16)) * 7.5 + 6)
  before = places.map(place => color_of(tab, place).r)
  wait(10s)
  draw(tab)
  expect any k, place in places { color_of(tab, place).r < before[k] - 10 }
}
