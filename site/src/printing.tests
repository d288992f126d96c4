// How the six farms' map looks, on the page and in a picture.
import shading { Vec2, vec2 }
import test_tabs { BoundingBox, BrowserTab, TestColor, becomes_true, css, wait }
import ./rules/county { answer_every_farm }
import ./support/forecasts { middle_of, saved_map_with }
import ./support/landmarks { the_six }
import ./support/looking { is_blue, is_red, our_map, pixel_of }
import ./support/opening { open_map, open_page, reload, resize }
import ./support/panel { await_answers, money, prices }
import ./support/playing { compare, press }
import ./support/png { Png }
import ./world/saved_map { SavedMap }
import ./world/sheet { Road }

with test_tabs

// Places along every road, less than a quarter of a peg apart, and round each spiral's tower.
fn along_the_roads(saved: SavedMap) -> List<Vec2> {
  saved.open().map.roads.flat_map(road => road.line.segments).flat_map(segment => {
    steps = (segment.length() * 4).to_int_clamped(0, 999) + 1
    line = List.filled_by(steps, k => segment.from.mix(segment.to, F32(k) / F32(steps)))
    tower = List.filled_by(32, k => segment.coil_center() + shading.direction(F32(k) / 5) * 1.4)
    if segment.kind == :spiral { line + tower } else { line }
  })
}

fn expect_clear_names(tab: BrowserTab, roads: [Vec2]) {
  (map, names) = (tab.bounding_box(our_map), tab.bounding_boxes(css(".ours .label")))
  ((left, top), (right, _)) = (pixel_of(tab, vec2(0, 0)), pixel_of(tab, vec2(1, 0)))
  peg = right - left
  expect names.size == 7
  for name in names {
    expect names.count(other => other.overlaps(name)) == 1
    expect not roads.any(place => name.overlaps(BoundingBox {
      x: map.x + left + (F64(place.x) - 0.3) * peg,
      y: map.y + top + (F64(place.y) - 0.3) * peg,
      width: 0.6 * peg,
      height: 0.6 * peg,
    }))
  }
}

fn is_in_sight(box: BoundingBox) -> Bool {
  box.y >= 0 and box.y + box.height <= 800 and box.x + box.width <= 1390
}

test "the six farms' names are clear of the roads and each other, and 12 pixels high in a comparison" {
  set_time_limit(20m)
  saved = saved_map_with(the_six)
  tab = open_page(stored: saved.text())
  resize(tab, 1390, 800)
  await_answers(tab)
  expect_clear_names(tab, along_the_roads(saved))
  (ledger, last_row) =
    (tab.bounding_box(css(".ledger")), tab.bounding_box(css(".ledger td", text: "4,969")))
  expect last_row.y + last_row.height <= ledger.y + ledger.height and is_in_sight(ledger)
  expect tab.texts(css(".copies button")) == ["Save a copy", "Open a map", "Save a picture"]
  expect tab.texts(css(".tools button")) == ["Farm", "Raise", "Lower", "Smooth", "Undo"]
  expect tab.bounding_boxes(css("aside button")).all(is_in_sight)

  compare(tab)
  expect_clear_names(tab, along_the_roads(saved))

  // A line is 1.2 times as high as its type.
  lines = tab.bounding_boxes(css(".label > *"))
  expect lines.size == 15 and lines.all(line => line.height >= 14.39)

  reload(tab)
  expect tab.count(css("canvas")) == 1 and money(tab) == "10,554 crowns left of 50,000"
}

fn save_a_picture(tab: BrowserTab) -> List<u8> {
  before = tab.downloads().size
  tab.set_gpu_drawing(true)
  tab.click("Save a picture")
  expect becomes_true(10s, () => tab.downloads().size > before)
  tab.set_gpu_drawing(false)
  expect tab.downloads()[before].name == "Wethermere.png"
  tab.downloads()[before].body
}

// A peg is 20 pixels, and the map's corner is 5 pegs from the left and 14 from the top.
fn color_in(picture: Png, place: Vec2) -> TestColor {
  at = (place + vec2(5, 14)) * 20
  picture.color_at(at.x.to_int_clamped(), at.y.to_int_clamped())
}

fn colors_along(picture: Png, from: Vec2, to: Vec2, per_peg: F32 = 20) -> List<TestColor> {
  count = ((to - from).length() * per_peg).round().to_int_clamped(1, 9999)
  List.filled_by(count, k => color_in(picture, from.mix(to, (F32(k) + 0.5) / F32(count))))
}

fn is_ink(color: TestColor) -> Bool { max(color.r, color.g) < 120 }

fn is_paved(color: TestColor) -> Bool { color.r == 255 and color.g >= 211 }

fn lines_of_ink(colors: [TestColor]) -> Int {
  List
    .filled_by(colors.size - 1, k => is_ink(colors[k + 1]) and not is_ink(colors[k]))
    .count(begins => begins)
}

fn lines_across(picture: Png, from: Vec2, to: Vec2) -> Int {
  lines_of_ink(colors_along(picture, from, to))
}

// How many other roads' edges cross the middle of this one, near a place. A slanting edge is thin,
// so this takes short steps.
fn edges_across(picture: Png, road: Road, place: Vec2, radius: F32) -> Int {
  near = road.line.segments.filter(segment => (segment.to - place).length() < radius)
  lines_of_ink(
    near.flat_map(segment => colors_along(picture, segment.from, segment.to, per_peg: 80))
  )
}

test "a picture of the enlarged map has all of it, with its names, its red line and its margin" {
  set_time_limit(20m)
  saved = saved_map_with(the_six)
  tab = open_page(has_gpu: true, stored: saved.text())
  await_answers(tab)

  // In this window, the names are the size that they are in the picture.
  (left, top) = pixel_of(tab, vec2(0, 0))
  names = tab.bounding_boxes(css(".label > *")).map(box => {
    from = vec2(F32(box.x - left), F32(box.y + box.height / 2.0 - top)) / 8
    (from, from + vec2(F32(box.width) / 8, 0))
  })

  tab.click("Zoom in")
  wait(200ms)
  (labels, ledger) = (tab.bounding_boxes(css(".label")), prices(tab))
  picture = Png.read(save_a_picture(tab))
  expect tab.bounding_boxes(css(".label")) == labels and prices(tab) == ledger
  expect tab.stored(:local, "map") == saved.text()
  expect (picture.width, picture.height) == (2740, 2500)
  expect is_blue(color_in(picture, vec2(25, 41)))
  for corner in [vec2(-1.7, -1.7), vec2(128.7, 96.7)] { expect is_ink(color_in(picture, corner)) }

  // The seventh line is the tag that says what Birkbeck is short of.
  expect names.size == 8 and colors_along(picture, names[6].0, names[6].1).count(is_red) > 60
  for (from, to) in names[..6] + names[7..] { expect lines_across(picture, from, to) >= 8 }

  // A few of the pieces are under a house or the market hall.
  var shire = saved.open().map.county
  answer_every_farm(edit shire)
  surfaced = shire.roads.pieces.filter(piece => piece.kind != :tunnel)
  hidden = surfaced.map(middle_of).filter(place => not is_paved(color_in(picture, place)))
  buildings = the_six[..] + [vec2(71, 36)]
  expect hidden.filter(place => buildings.all(house => (house - place).length() > 1.5)) == []
  :short(line, _) = shire.farms[4].answer else panic("Birkbeck is short")
  expect line.pieces.count(piece => is_red(color_in(picture, middle_of(piece)))) * 3
    > line.pieces.size

  // The loop round Ashthwaite passes over the road that comes to it, and the fork is a junction.
  [_, ashthwaite, coldscar, _, stonecote] = saved.open().map.roads else panic("there are five")
  expect edges_across(picture, ashthwaite, vec2(31.4, 68.3), 1.3) == 2
  expect edges_across(picture, coldscar, vec2(31.4, 68.3), 1.3) == 0
  for road in [coldscar, stonecote] { expect edges_across(picture, road, vec2(36, 90), 4) == 0 }

  // The title, the key's words, the figures and the scale.
  expect lines_across(picture, vec2(40, -7), vec2(87, -7)) >= 10
  expect lines_across(picture, vec2(0, 101.7), vec2(127, 101.7)) >= 60
  expect lines_across(picture, vec2(80, 107), vec2(127, 107)) >= 35
  scale = colors_along(picture, vec2(-2, 107), vec2(26, 107))
  expect (scale.find_where(is_ink), scale.find_last_where(is_ink)) == (some(40), some(40 + 499))
}

// So it has no survey, clouds or carts, and a road that's being built is there in full.
test "a picture is the same while a road creeps as it is later, in another window and zoom" {
  set_time_limit(20m)
  tab = open_map(has_gpu: true)
  press(tab, vec2(80, 24))
  await_answers(tab)
  first = save_a_picture(tab)
  wait(6s)
  tab.resize(700, 900)
  tab.click("Zoom in")
  is_the_same = save_a_picture(tab) == first
  expect is_the_same and first.size > 1_000_000
}
