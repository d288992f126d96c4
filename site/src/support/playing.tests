// Helpers for the tests that play through a map, and read the panel.
import shading { Vec2, vec2 }
import test_tabs { BrowserTab, becomes_true, css, wait }
import ../rules/land { Land }
import ../world/saved_map { SavedMap }
import ./looking { our_map, pixel_of, tap }

pub const the_three = [vec2(64, 80), vec2(37, 5), vec2(55, 20)]

pub const the_six = [
  vec2(80, 24), vec2(30, 70), vec2(64, 80), vec2(100, 32), vec2(37, 5), vec2(90, 85),
]

pub fn await_answers(tab: BrowserTab) {
  wait(200ms)
  expect becomes_true(300s, () => tab.count(css(".ledger td", text: "waiting")) == 0)
}

pub fn place(tab: BrowserTab, farms: [Vec2]) {
  for farm in farms {
    tap(tab, farm)
    await_answers(tab)
  }
}

pub fn sculpt(tab: BrowserTab, tool: Str, spot: Vec2) {
  tab.click(tool)
  (x, y) = pixel_of(tab, spot)
  tab.point_at(our_map, x, y)
  tab.pointer_down()
  wait(2s)
  tab.pointer_up()
  tab.click("Farm")
}

pub fn kept(tab: BrowserTab) -> SavedMap {
  SavedMap.read(tab.stored(:local, "map") else panic("nothing is kept"))
}

pub fn heights(tab: BrowserTab) -> Land { kept(tab).land }

pub fn compare(tab: BrowserTab) {
  tab.click("Compare with another order")
  wait(200ms)
}

pub fn undo(tab: BrowserTab) {
  tab.click("Undo")
  await_answers(tab)
}

// What each farm's road cost, or why it has none.
pub fn prices(tab: BrowserTab) -> List<Text> { tab.texts(css(".ledger td:nth-child(2)")) }

pub fn money(tab: BrowserTab) -> Text { tab.texts(css(".budget h2"))[0] }

pub fn choose_file(tab: BrowserTab, contents: [u8]) {
  tab.add_file("chosen.json", "application/json", contents)
  tab.type(css("input[type=file]"), "chosen.json")
  wait(300ms)
}
