// What the GPU draws, which these tests read from the map's pixels.
import shading { vec2 }
import test_tabs { BrowserTab, TestColor, becomes_true, css, wait }
import ./support/forecasts { beside, county_with, longest, middle_of }
import ./support/landmarks {
  among_the_crags, far_south, in_the_lake, in_the_woods, on_a_meadow, on_the_snow, over_the_river,
  west_of_a_stream,
}
import ./support/looking {
  color_of, colors_around, colors_from, draw, is_blue, is_golden, is_green, is_mulberry, is_red,
  is_violet, while_drawing,
}
import ./support/opening { open_map }
import ./support/panel { news, prices }
import ./support/playing { press, while_pressing }
import ./world/centerline { Centerline }
import ./world/places { place_of }

with test_tabs

const lane_color = TestColor { r: 255, g: 253, b: 242, a: 255 }
const debt_color = TestColor { r: 200, g: 30, b: 46, a: 255 }

test "the map has a lake, meadows, woods, streams, snow and a margin, even after losing the GPU" {
  set_time_limit(8m)
  tab = open_map(has_gpu: true)
  for _ in 0..2 {
    expect is_blue(color_of(tab, in_the_lake))
    expect is_green(color_of(tab, on_a_meadow))
    expect colors_from(tab, in_the_woods, 30).any(color => color.g > color.r + 30)
    expect colors_from(tab, west_of_a_stream, 30).any(is_blue)
    expect color_of(tab, on_the_snow).b > 215
    expect color_of(tab, vec2(-2, 40)) == TestColor { r: 243, g: 236, b: 220, a: 255 }
    tab.lose_gpu(missing_for: 1s)
    tab.set_gpu_drawing(true)
    wait(2200ms)
    draw(tab)
  }
}

test "roads are drawn where they were bought, with parapets on a bridge and no surface in a tunnel" {
  set_time_limit(8m)
  shire = county_with([over_the_river, among_the_crags])
  tab = open_map(has_gpu: true)
  press(tab, over_the_river)
  press(tab, among_the_crags)
  wait(25s)
  draw(tab)
  for k in 3..shire.roads.pieces.size - 2 by 7 {
    piece = shire.roads.pieces[k]
    expect (color_of(tab, middle_of(piece)) == lane_color) == (piece.kind != :tunnel)
  }

  expect color_of(tab, beside(longest(shire, :bridge), 0.3)).r < 100
  tunnel = longest(shire, :tunnel)
  expect color_of(tab, middle_of(tunnel)) != lane_color
  expect colors_around(tab, middle_of(tunnel)).any(color => color.r < 90)
}

test "a new farm gets a pin, and a survey spreads from the town and not from the farm" {
  set_time_limit(8m)
  tab = open_map(has_gpu: true)
  (near_town, near_farm) = (vec2(75, 40), vec2(94, 86))
  expect not colors_from(tab, near_town, 60).any(is_violet)
  press(tab, far_south)
  wait(1500ms)
  draw(tab)
  expect color_of(tab, far_south) == TestColor { r: 91, g: 63, b: 168, a: 255 }
  expect colors_from(tab, near_town, 60).any(is_violet)
  expect not colors_from(tab, near_farm, 60).any(is_violet)
}

test "the town has its hall, and a farm gets a house and fields when its road arrives" {
  set_time_limit(8m)
  shire = county_with([over_the_river])
  last = shire.roads.pieces[shire.roads.pieces.size - 1]
  aside = beside(last, 1) - middle_of(last)
  tab = open_map(has_gpu: true)
  hall = color_of(tab, place_of(shire.roads.town))
  expect hall.g > hall.r + 60 and hall.b > hall.r + 50
  around_the_farm = List.filled_by(24, k => over_the_river + shading.direction(F32(k) * 0.26) * 2.4)
  expect not around_the_farm.any(place => is_golden(color_of(tab, place)))

  press(tab, over_the_river)
  wait(10s)
  draw(tab)
  expect is_red(color_of(tab, over_the_river + aside))
  expect around_the_farm.count(place => is_golden(color_of(tab, place))) >= 4
}

// How far along the line there's a load of hay, if it's within twenty pegs of the end.
fn hay_along(tab: BrowserTab, line: Centerline) -> F32? {
  List.filled_by(80, k => line.length - F32(k) / 4).first_where(distance => {
    line.segment_at(distance) is some(segment)
      and color_of(tab, segment.to) == TestColor { r: 246, g: 221, b: 122, a: 255 }
  })
}

test "a cart takes hay down the road toward the town" {
  set_time_limit(8m)
  line = Centerline.of(county_with([over_the_river]).roads.pieces)
  tab = open_map(has_gpu: true)
  press(tab, over_the_river)
  wait(8s)
  draw(tab)
  first = hay_along(tab, line) else panic("there's no cart")
  wait(900ms)
  draw(tab)
  expect hay_along(tab, line) is some(later) and 2.5 < first - later < 4
}

test "holding the pointer digs a lake, and raising the ground dries it again" {
  set_time_limit(8m)
  tab = open_map(has_gpu: true)
  for (tool, time) in [("Lower", 1s), ("Raise", 2s)] {
    tab.click(tool)
    while_pressing(tab, on_a_meadow, () => {
      wait(time)
      draw(tab)
    })

    expect is_blue(color_of(tab, on_a_meadow - 2)) == (tool == "Lower")
  }

  expect tab.is_visible("No farms yet.")
}

test "one summit gets a spiral, and the next is told what's missing until that's granted" {
  set_time_limit(10m)
  summits = [vec2(64, 80), vec2(37, 5)]
  shire = county_with(summits)
  :short(line, missing) = shire.farms[1].answer else panic("two summits cost more than the budget")
  tab = open_map(has_gpu: true)
  for summit in summits { press(tab, summit) }
  expect becomes_true(60s, () => tab.count(css(".label strong")) == 1)
  draw(tab)
  expect tab.texts(css(".label strong")) == ["{missing.with_commas()} short"]
  expect color_of(tab, summits[1]) == debt_color
  expect line.pieces[..30].any(piece => color_of(tab, middle_of(piece)) == debt_color)
  spiral =
    shire.roads.pieces.first_where(piece => piece.kind == :spiral) else panic("there's no spiral")
  expect color_of(tab, middle_of(spiral)) == lane_color
  expect colors_around(tab, beside(spiral, 2.5)).any(is_mulberry)

  for _ in 0..missing.ceil_div(5000) { tab.click("Grant 5,000") }
  wait(200ms)
  expect news(tab) == "Surveying for Ashthwaite…"
  expect becomes_true(30s, () => not tab.is_visible("waiting"))
  expect tab.count(css(".label strong")) == 0
  expect prices(tab)[1] == line.price().with_commas()
}

test "a road that two farms share turns yellow, and the map can be enlarged" {
  set_time_limit(8m)
  farms = [over_the_river, vec2(56, 54)]
  bridge = middle_of(longest(county_with(farms), :bridge))
  tab = open_map(has_gpu: true)
  for farm in farms { press(tab, farm) }
  wait(8s)
  while_drawing(tab, () => tab.click("Zoom in"))

  // Everything is now twice as far from the middle of the map.
  middle = vec2(63.5, 47.5)
  expect color_of(tab, bridge * 2 - middle) == TestColor { r: 255, g: 211, b: 78, a: 255 }
  expect is_blue(color_of(tab, vec2(33, 44) * 2 - middle))
}

test "the shadows of clouds drift over the land" {
  set_time_limit(8m)
  tab = open_map(has_gpu: true)
  places = List.filled_by(192, k => vec2(F32(k % 16), F32(k / 16)) * 7.5 + 6)
  before = places.map(place => color_of(tab, place).r)
  wait(10s)
  draw(tab)
  expect any k, place in places { color_of(tab, place).r < before[k] - 10 }
}
