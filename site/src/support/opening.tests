// Helpers that set up a tab for a page's test.
import shading { Vec2 }
import test_tabs { BrowserTab, open_blank_tab, wait }
import ./playing { place }

// The page as a visitor finds it. `stored` is what the browser has kept, if it's not to be whatever
// another tab left there.
pub fn open_page(has_gpu: Bool = false, stored: Text? = none, browser: Str = "tab") -> BrowserTab {
  tab = open_blank_tab(browser: browser)
  if has_gpu { tab.add_gpu() }
  if stored is some(text) { tab.store(:local, "map", text) }

  // With no GPU the window is tall, so that the notice about WebGPU doesn't cover the map.
  tab.resize(1390, if has_gpu { 800 } else { 1200 })
  tab.set_frame_rate(if has_gpu { 20 } else { 10 })
  tab.visit("/")
  wait(300ms)

  // Drawing in software is slow, so from now on it's only done when a test calls `draw`.
  if has_gpu { tab.set_gpu_drawing(false) }
  tab
}

// The opening country with no settlers, once these farms have had their answers. A test that
// doesn't look at the picture is much quicker with no GPU.
pub fn open_map(farms: [Vec2] = [], has_gpu: Bool = false) -> BrowserTab {
  tab = open_page(has_gpu: has_gpu)
  tab.click("Let settlers come")
  place(tab, farms)
  tab
}

pub fn resize(tab: BrowserTab, width: Int, height: Int) {
  tab.resize(width, height)
  wait(200ms)
}

pub fn reload(tab: BrowserTab) {
  tab.reload()
  wait(200ms)
}
