// The panel, and placing farms.
import shading { vec2 }
import test_tabs { BrowserTab, css, wait }
import ./page/hand { Tool }
import ./support/forecasts { county_with }
import ./support/landmarks { in_the_lake, on_a_meadow, over_the_river }
import ./support/looking { pixel_of }
import ./support/opening { open_map, open_page }
import ./support/panel { cells, money, news, outlays }
import ./support/playing { press }

with test_tabs

test "without a GPU, the page says what it needs" {
  tab = open_page()
  expect tab.is_visible("This page needs WebGPU.")
}

test "the panel accounts for a road, and the map names its farm" {
  set_time_limit(8m)
  shire = county_with([over_the_river])
  tab = open_map(has_gpu: true)
  press(tab, over_the_river)
  wait(200ms)
  expect news(tab) == "Surveying for Thornfold…"
  wait(5s)
  expect cells(tab) == ["1. Thornfold", shire.spent.with_commas()]
  expect money(tab) == "{(50_000 - shire.spent).with_commas()} crowns left of 50,000"
  expect outlays(tab) == [
    "Roads {(shire.spent - 448).with_commas()} 1.4 km",
    "Bridges 448 80 m",
    "Tunnels 0 0 m",
    "Spirals 0 0 m",
  ]

  (x, y) = pixel_of(tab, over_the_river)
  label = tab.bounding_box(css(".label", text: "Thornfold"))
  expect label.x < x < label.x + label.width and y - 40.0 < label.y < y
}

test "the key has the three roads, a bridge, a tunnel, a spiral and a short farm's line" {
  tab = open_page()
  expect tab.texts(css(".key span"))
    == ["1 farm", "2 to 4", "5 or more", "Bridge", "Tunnel", "Spiral", "Short farm"]
  expect tab.count(css(".key svg")) == 4
}

test "a farm can't be put in the lake, on the margin or on a neighbor" {
  set_time_limit(8m)
  tab = open_map(has_gpu: true)
  for place in [in_the_lake, vec2(-2, 40), over_the_river, over_the_river + 1] { press(tab, place) }
  wait(200ms)
  expect tab.is_visible("A farm needs dry land.")
  expect tab.is_visible("That's off the edge of the map.")
  expect tab.is_visible("That's too close to a neighbor.")
  expect cells(tab) == ["1. Thornfold", "waiting"]
}

test "settlers come until the person places a farm, and a new country starts afresh" {
  set_time_limit(8m)
  tab = open_page()
  wait(1s)
  expect tab.texts(css(".label")) == ["Wethermere", "Thornfold"]
  press(tab, over_the_river)
  wait(100ms)
  expect not tab.is_checked("Let settlers come")
  tab.click("New country")
  tab.click("Leave")
  wait(100ms)
  expect tab.is_visible("No farms yet.") and not tab.is_visible("Wethermere")
}

// This is whether New country asks first, and whether a reload does. Cancel keeps the country.
fn asks_before_leaving(tab: BrowserTab) -> (Bool, Bool) {
  tab.click("New country")
  has_dialog = tab.is_visible("Leave this country?")
  if has_dialog { tab.click("Cancel") }
  wait(100ms)
  expect tab.is_visible("Wethermere") == has_dialog
  tab.reload()
  (has_dialog, tab.browser_messages() == ["Leave site?"])
}

test "New country asks first once any tool has been used, and not before, and a reload never does" {
  set_time_limit(8m)
  (tool, is_used) = (each(Tool.all), each(true, false))
  tab = open_map()
  tab.click(tool.label)
  if is_used { press(tab, on_a_meadow, held: 200ms) }
  wait(100ms)
  expect asks_before_leaving(tab) == (is_used, false)
}
