// The panel, and what the mouse and the settlers do to the map.
import shading { vec2 }
import test_tabs { BrowserTab, becomes_true, css, wait }
import ./page/hand { Tool }
import ./support/forecasts { county_with }
import ./support/landmarks { in_the_lake, on_a_meadow, over_the_river }
import ./support/looking { our_map, pixel_of }
import ./support/opening { open_map, open_page }
import ./support/panel { cells, is_zoomed_in, money, news, outlays, prices }
import ./support/playing { kept, press, while_pressing }
import ./world/places { place_of }

with test_tabs

test "without a GPU, the page says what it needs" {
  tab = open_page()
  expect tab.is_visible("This page needs WebGPU.")
}

test "the panel accounts for a road, and the map names its farm" {
  set_time_limit(8m)
  shire = county_with([over_the_river])
  tab = open_map(has_gpu: true)
  press(tab, over_the_river)
  wait(200ms)
  expect news(tab) == "Surveying for Thornfold…"
  wait(5s)
  expect cells(tab) == ["1. Thornfold", shire.spent.with_commas()]
  expect money(tab) == "{(50_000 - shire.spent).with_commas()} crowns left of 50,000"
  expect outlays(tab) == [
    "Roads {(shire.spent - 448).with_commas()} 1.4 km",
    "Bridges 448 80 m",
    "Tunnels 0 0 m",
    "Spirals 0 0 m",
  ]

  (x, y) = pixel_of(tab, over_the_river)
  label = tab.bounding_box(css(".label", text: "Thornfold"))
  expect label.x < x < label.x + label.width and y - 40.0 < label.y < y
}

test "the key has the three roads, a bridge, a tunnel, a spiral and a short farm's line" {
  tab = open_page()
  expect tab.texts(css(".key span"))
    == ["1 farm", "2 to 4", "5 or more", "Bridge", "Tunnel", "Spiral", "Short farm"]
  expect tab.count(css(".key svg")) == 4
}

test "a farm can't be put in the lake, on the margin or on a neighbor" {
  set_time_limit(8m)
  tab = open_map(has_gpu: true)
  for place in [in_the_lake, vec2(-2, 40), over_the_river, over_the_river + 1] { press(tab, place) }
  wait(200ms)
  expect tab.is_visible("A farm needs dry land.")
  expect tab.is_visible("That's off the edge of the map.")
  expect tab.is_visible("That's too close to a neighbor.")
  expect cells(tab) == ["1. Thornfold", "waiting"]
}

test "a right click uses no tool, and nor does a drag, which pans the map that the wheel enlarged" {
  set_time_limit(8m)
  tab = open_map()
  opening = kept(tab)
  for tool in ["Farm", "Raise"] {
    tab.click(tool)
    tab.right_click(our_map)
    wait(500ms)
    expect tab.is_visible("No farms yet.") and tab.count(css(".toast")) == 0
    expect kept(tab) == opening and tab.is_disabled("Undo")
  }

  tab.click("Farm")
  expect not is_zoomed_in(tab)
  tab.scroll_by(our_map, 0, -300)
  wait(200ms)
  expect is_zoomed_in(tab)

  town = css(".label", text: "Wethermere")
  (before, (x, y)) = (tab.bounding_box(town), pixel_of(tab, on_a_meadow))
  while_pressing(tab, on_a_meadow, () => tab.point_at(our_map, x - 100.0, y))
  wait(200ms)
  after = tab.bounding_box(town)
  expect (before.x - after.x).round() == 100.0 and after.y == before.y
  expect tab.is_visible("No farms yet.") and tab.count(css(".toast")) == 0
}

test "on a first visit, settlers place their farms one after another" {
  set_time_limit(20m)
  tab = open_page()
  expect becomes_true(300s, () => prices(tab).size == 4)
  expect cells(tab) == [
    "1. Thornfold", "9,355", "2. Ashthwaite", "6,780", "3. Coldscar", "1,597", "4. Hartrigg",
    "waiting",
  ]
  expect kept(tab).farms.map(place_of) == [vec2(8, 89), vec2(99, 9), vec2(68, 7), vec2(86, 87)]
  expect money(tab) == "32,268 crowns left of 50,000"
}

test "settlers come until the person places a farm, and a new country starts afresh" {
  set_time_limit(8m)
  tab = open_page()
  wait(1s)
  expect tab.texts(css(".label")) == ["Wethermere", "Thornfold"]
  press(tab, over_the_river)
  wait(100ms)
  expect not tab.is_checked("Let settlers come")
  tab.click("New country")
  tab.click("Leave")
  wait(100ms)
  expect tab.is_visible("No farms yet.") and not tab.is_visible("Wethermere")
}

// This is whether New country asks first, and whether a reload does. Cancel keeps the country.
fn asks_before_leaving(tab: BrowserTab) -> (Bool, Bool) {
  tab.click("New country")
  has_dialog = tab.is_visible("Leave this country?")
  if has_dialog { tab.click("Cancel") }
  wait(100ms)
  expect tab.is_visible("Wethermere") == has_dialog
  tab.reload()
  (has_dialog, tab.browser_messages() == ["Leave site?"])
}

test "New country asks first once any tool has been used, and not before, and a reload never does" {
  set_time_limit(8m)
  (tool, is_used) = (each(Tool.all), each(true, false))
  tab = open_map()
  tab.click(tool.label)
  if is_used { press(tab, on_a_meadow, held: 200ms) }
  wait(100ms)
  expect asks_before_leaving(tab) == (is_used, false)
}
