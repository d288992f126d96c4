// Helpers for the tests that play through a map.
import shading { Vec2 }
import test_tabs { BrowserTab, css, wait }
import ../rules/land { Land }
import ../world/saved_map { SavedMap }
import ./looking { our_map, pixel_of }
import ./panel { await_answers }

pub fn aim_at(tab: BrowserTab, spot: Vec2, map: Str = our_map) {
  (x, y) = pixel_of(tab, spot)
  tab.point_at(map, x, y)
}

// Holds the mouse button down on the map while `steps` are taken.
pub fn while_pressing(tab: BrowserTab, spot: Vec2, steps: fn(), map: Str = our_map) {
  aim_at(tab, spot, map: map)
  tab.pointer_down()
  steps()
  tab.pointer_up()
}

// This is a tap, unless it's held.
pub fn press(tab: BrowserTab, spot: Vec2, held: Duration = 0s, map: Str = our_map) {
  while_pressing(tab, spot, () => if held > 0s { wait(held) }, map: map)
}

// Makes one long stroke, and goes back to the Farm tool.
pub fn sculpt(tab: BrowserTab, tool: Str, spot: Vec2) {
  tab.click(tool)
  press(tab, spot, held: 2s)
  tab.click("Farm")
}

pub fn place(tab: BrowserTab, farms: [Vec2]) {
  for farm in farms {
    press(tab, farm)
    await_answers(tab)
  }
}

pub fn kept(tab: BrowserTab) -> SavedMap {
  SavedMap.read(tab.stored(:local, "map") else panic("nothing is kept"))
}

pub fn heights(tab: BrowserTab) -> Land { kept(tab).land }

pub fn compare(tab: BrowserTab) {
  tab.click("Compare with another order")
  wait(200ms)
}

pub fn undo(tab: BrowserTab) {
  tab.click("Undo")
  await_answers(tab)
}

pub fn choose_file(tab: BrowserTab, contents: [u8]) {
  tab.add_file("chosen.json", "application/json", contents)
  tab.type(css("input[type=file]"), "chosen.json")
  wait(300ms)
}
