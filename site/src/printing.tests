// How the six farms' map looks, on the page and in a picture.
import shading { Vec2, vec2 }
import test_tabs { BoundingBox, BrowserTab, css, open_blank_tab, wait }
import ./forecasts { saved_map_with }
import ./looking { our_map, pixel_of }
import ./playing { await_answers, money, reload, the_six }
import ./world/saved_map { SavedMap }

with test_tabs

// Surveying is far slower in a test's browser, so the map is made here, and the browser has it
// kept.
fn open_kept(saved: SavedMap, has_gpu: Bool) -> BrowserTab {
  tab = open_blank_tab()
  if has_gpu { tab.add_gpu() }
  tab.resize(1390, 800)
  tab.set_frame_rate(10)
  tab.store(:local, "map", saved.text())
  tab.visit("/")
  wait(300ms)
  if has_gpu { tab.set_gpu_drawing(false) }
  await_answers(tab)
  tab
}

// Places along every road, less than a quarter of a peg apart, and round each spiral's tower.
fn along_the_roads(saved: SavedMap) -> List<Vec2> {
  saved.open().map.roads.flat_map(road => road.line.strokes).flat_map(stroke => {
    steps = (stroke.length() * 4).to_int_clamped(0, 999) + 1
    line = List.filled_by(steps, k => stroke.from.mix(stroke.to, F32(k) / F32(steps)))
    tower = List.filled_by(32, k => stroke.coil_center() + shading.direction(F32(k) / 5) * 1.4)
    if stroke.kind == :spiral { line + tower } else { line }
  })
}

fn expect_clear_names(tab: BrowserTab, roads: [Vec2]) {
  (map, names) = (tab.bounding_box(our_map), tab.bounding_boxes(css(".ours .label")))
  ((left, top), (right, _)) = (pixel_of(tab, vec2(0, 0)), pixel_of(tab, vec2(1, 0)))
  peg = right - left
  expect names.size == 7
  for name in names {
    expect names.count(other => other.overlaps(name)) == 1
    expect not roads.any(place => name.overlaps(BoundingBox {
      x: map.x + left + (F64(place.x) - 0.3) * peg,
      y: map.y + top + (F64(place.y) - 0.3) * peg,
      width: 0.6 * peg,
      height: 0.6 * peg,
    }))
  }
}

fn is_in_sight(box: BoundingBox) -> Bool {
  box.y >= 0 and box.y + box.height <= 800 and box.x + box.width <= 1390
}

test "the six farms' names are clear of the roads and each other, and 12 pixels high in a comparison" {
  set_time_limit(20m)
  saved = saved_map_with(the_six)
  tab = open_kept(saved, false)
  expect_clear_names(tab, along_the_roads(saved))
  (ledger, last_row) =
    (tab.bounding_box(css(".ledger")), tab.bounding_box(css(".ledger td", text: "4,969")))
  expect last_row.y + last_row.height <= ledger.y + ledger.height and is_in_sight(ledger)
  expect tab.bounding_boxes(css("aside button")).all(is_in_sight)

  tab.click("Compare with another order")
  wait(300ms)
  expect_clear_names(tab, along_the_roads(saved))

  // A line is 1.2 times as high as its type.
  lines = tab.bounding_boxes(css(".label > *"))
  expect lines.size == 15 and lines.all(line => line.height >= 14.39)

  reload(tab)
  expect tab.count(css("canvas")) == 1 and money(tab) == "10,554 crowns left of 50,000"
}
