// What the page says of two orders, in the country that it opens with.
import shading { vec2 }
import test_tabs { BrowserTab, css, wait }
import ./support/forecasts { county_with, road_only_in }
import ./support/landmarks { further_north, the_six, the_three, up_north }
import ./support/looking { draw, our_map, pixel_of, their_map, while_drawing }
import ./support/opening { open_map }
import ./support/panel {
  await_answers, await_verdict, cells, money, news, outlays, prices, their_prices,
}
import ./support/playing { compare, place, press, sculpt }

with test_tabs

fn grant_twice(tab: BrowserTab) {
  for _ in 0..2 { tab.click("Grant 5,000") }
  await_answers(tab)
}

fn move_left(tab: BrowserTab, farm: Str, places: Int) {
  tab.press_in("Move {farm}", "space")
  for _ in 0..places { tab.press("left") }
  tab.press("space")
  wait(200ms)
}

fn sums_in_captions(tab: BrowserTab) -> List<Text> {
  tab.texts(css("figcaption")).map(caption => Text(caption.cut_text(" for ").0))
}

// The three begin reversed.
fn drag_into_my_order(tab: BrowserTab) {
  move_left(tab, "Thornfold", 2)
  move_left(tab, "Ashthwaite", 1)
}

test "the same farms in another order are drawn beside the first map, and priced" {
  set_time_limit(8m)
  (ours, theirs) = (county_with([up_north, further_north]), county_with([further_north, up_north]))
  tab = open_map(has_gpu: true)
  press(tab, up_north)
  expect tab.is_disabled("Compare with another order")
  press(tab, further_north)
  wait(100ms)
  while_drawing(tab, () => tab.click("Compare with another order"))
  wait(15s)
  draw(tab)

  for (place, is_ours) in [
    (road_only_in(ours, theirs), true),
    (road_only_in(theirs, ours), false),
  ] {
    (x, y) = pixel_of(tab, place)
    expect (tab.color_at(our_map, x, y).r > 220) == is_ours
    expect (tab.color_at(their_map, x, y).r > 220) != is_ours
  }

  expect news(tab) == "The other order costs {theirs.spent - ours.spent} crowns more than yours."
  expect cells(tab).size == 6
  for k in 0..2 {
    expect prices(tab)[k] == ours.farms[k].paid()?.with_commas()
    expect their_prices(tab)[k] == theirs.farms[1 - k].paid()?.with_commas()
  }

  captions = tab.texts(css("figcaption"))
  expect captions[0].starts_with("Your order {ours.spent.with_commas()} crowns")
  expect captions[1].starts_with("The other order {theirs.spent.with_commas()} crowns")
  tab.press_in("Move Thornfold", "space")
  tab.press("left")
  tab.press("space")
  wait(8s)
  expect news(tab) == "The two orders cost the same."
  tab.click("Back to one map")
  wait(100ms)
  expect tab.count(css("canvas")) == 1
}

// The other map's names are numbered in its order.
fn their_order(tab: BrowserTab) -> List<Text> { tab.texts(css(".theirs .label i")) }

test "nearest first and highest first put the farms in those orders, and price them" {
  set_time_limit(20m)
  tab = open_map([vec2(100, 32), vec2(60, 30), vec2(80, 24), vec2(85, 15)])
  expect prices(tab) == ["6,075", "657", "765", "172"]
  compare(tab)

  tab.click("Nearest first")
  expect await_verdict(tab) == "The other order costs 126 crowns less than yours."
  expect their_order(tab) == ["1. Ashthwaite", "2. Coldscar", "3. Hartrigg", "4. Thornfold"]
  expect their_prices(tab) == ["2,424", "2,601", "963", "1,555"]

  tab.click("Highest first")
  expect await_verdict(tab) == "The two orders cost the same."
  expect their_order(tab) == ["1. Thornfold", "2. Hartrigg", "3. Ashthwaite", "4. Coldscar"]
  expect their_prices(tab) == ["6,075", "657", "765", "172"] and prices(tab) == their_prices(tab)
}

test "a tap on the other map adds a farm to the end of both orders" {
  set_time_limit(20m)
  tab = open_map(the_six[..2])
  compare(tab)
  _ = await_verdict(tab)
  press(tab, vec2(100, 32), map: their_map)
  _ = await_verdict(tab)
  expect cells(tab)[6..] == ["3. Coldscar", "4,934", "4,934"]
  expect their_order(tab) == ["1. Ashthwaite", "2. Thornfold", "3. Coldscar"]
  expect money(tab) == "40,792 crowns left of 50,000"
  expect tab.texts(css("figcaption"))
    == ["Your order 9,208 crowns for 3.6 km", "The other order 9,175 crowns for 3.6 km"]
}

test "a farm that's already on the road costs nothing, though it pays if it comes first" {
  set_time_limit(20m)
  tab = open_map([vec2(80, 24), vec2(71, 31)])
  expect news(tab) == "Ashthwaite is already on the road, and costs nothing."
  expect prices(tab) == ["1,511", "0"] and money(tab) == "48,489 crowns left of 50,000"
  compare(tab)
  expect await_verdict(tab) == "The two orders cost the same."
  expect their_prices(tab) == ["453", "1,058"]
}

test "there are no tools, copies or pictures while comparing" {
  set_time_limit(8m)
  tab = open_map([up_north, further_north])
  buttons = ["Raise", "Lower", "Smooth", "Save a copy", "Open a map", "Save a picture"]
  expect buttons.all(button => tab.is_visible(button))
  compare(tab)
  expect not buttons.any(button => tab.is_visible(button))
}

const after_two_grants = "Sculpting or a grant made a difference, so this compares your order built afresh, which spends 58,252 crowns."

test "my own order costs the same as mine, though I granted money after its first answers" {
  set_time_limit(20m)
  tab = open_map(the_three)
  grant_twice(tab)
  compare(tab)
  expect await_verdict(tab)
    == "The other order costs 974 crowns less than yours. {after_two_grants}"
  expect sums_in_captions(tab) == ["Your order 57,348 crowns", "The other order 57,278 crowns"]

  drag_into_my_order(tab)
  expect await_verdict(tab) == "The two orders cost the same. {after_two_grants}"
  expect sums_in_captions(tab) == ["Your order 57,348 crowns", "The other order 58,252 crowns"]
  expect prices(tab) == ["27,882", "25,820", "3,646"]
}

test "my own order costs the same as mine, though I granted money while comparing" {
  set_time_limit(20m)
  tab = open_map(the_three)
  compare(tab)
  drag_into_my_order(tab)
  expect await_verdict(tab) == "The two orders cost the same."
  expect sums_in_captions(tab) == ["Your order 31,528 crowns", "The other order 31,528 crowns"]
  expect cells(tab)[3..6] == ["2. Ashthwaite", "7,348 short", "7,348 short"]

  grant_twice(tab)
  expect await_verdict(tab) == "The two orders cost the same. {after_two_grants}"
  expect sums_in_captions(tab) == ["Your order 57,348 crowns", "The other order 58,252 crowns"]
}

test "my own order costs the same as mine, though I dug between two farms" {
  set_time_limit(20m)
  tab = open_map([vec2(80, 24)])
  sculpt(tab, "Lower", vec2(90, 28))
  place(tab, [vec2(100, 32)])
  compare(tab)
  move_left(tab, "Thornfold", 1)
  expect await_verdict(tab)
    == "The two orders cost the same. Sculpting or a grant made a difference, so this compares your order built afresh, which spends 6,551 crowns."
  expect sums_in_captions(tab) == ["Your order 6,654 crowns", "The other order 6,551 crowns"]
}

// Whether the verdict and all the outlays are in a window of this size, without scrolling.
fn shows_the_findings(tab: BrowserTab, width: Int, height: Int) -> Bool {
  tab.resize(width, height)
  panel = tab.bounding_box(css("aside"))
  [tab.bounding_box(css(".news")), tab.bounding_box(css(".budget dl"))].all(box => {
    panel.y <= box.y and box.y + box.height <= F64(height) and box.x + box.width <= F64(width)
  })
}

test "six farms have four outlays, and the verdict names those that only one order serves" {
  set_time_limit(20m)
  tab = open_map(the_six[..3])
  expect news(tab).ends_with("1 tunnel and 3 spirals, for 25,269 crowns.")
  place(tab, the_six[3..])
  expect outlays(tab)
    == ["Roads 20,282 7.3 km", "Bridges 624 132 m", "Tunnels 6,600 1.1 km", "Spirals 11,940 1.2 km"]

  compare(tab)
  expect await_verdict(tab)
    == "Only your order serves Coldscar, and only the other serves Birkbeck."
  expect sums_in_captions(tab) == ["Your order 39,446 crowns", "The other order 40,263 crowns"]
  expect shows_the_findings(tab, 1390, 800)
}

test "on any desktop, the outlays and a verdict that mentions sculpting are in sight" {
  set_time_limit(20m)
  tab = open_map([
    vec2(80, 24), vec2(62, 56), vec2(66, 36), vec2(84, 52), vec2(56, 54), vec2(75, 48),
  ])
  sculpt(tab, "Lower", vec2(68, 27))
  compare(tab)
  expect await_verdict(tab).contains("Sculpting") and prices(tab).size == 6
  for width in [1280, 1390, 1920, 2560] {
    for height in [600, 720, 800, 1080] {
      expect shows_the_findings(tab, width, height)
      ledger = tab.bounding_box(css(".ledger"))
      last = tab.bounding_box(css(".ledger th", text: "The other"))
      expect last.x + last.width <= ledger.x + ledger.width
    }
  }

  // A smaller panel scrolls, and the verdict isn't printed over the budget.
  for (width, height) in [(740, 560), (932, 600), (740, 360), (390, 800)] {
    tab.resize(width, height)
    expect not tab.bounding_box(css(".news small")).overlaps(tab.bounding_box(css(".budget")))
  }
}
