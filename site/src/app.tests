import shading { vec2 }
import test_tabs { TestColor, open_tab, wait }
import ./looking { color_of, draw, is_blue, is_green, open_map }

with test_tabs

const in_the_lake = vec2(25, 41)
const on_the_snow = vec2(35.7, 5.5)

test "the map has a lake, meadows, snow and a paper margin, even after the GPU has been lost" {
  set_time_limit(120s)
  tab = open_map()
  for _ in 0..2 {
    expect is_blue(color_of(tab, in_the_lake))
    expect is_green(color_of(tab, vec2(64, 50)))
    expect color_of(tab, on_the_snow).b > 215
    expect color_of(tab, vec2(-2, 40)) == TestColor { r: 243, g: 236, b: 220, a: 255 }
    tab.lose_gpu(missing_for: 1s)
    tab.set_gpu_drawing(true)
    wait(2200ms)
    draw(tab)
  }
}

test "without a GPU, the page says what it needs" {
  tab = open_tab("/")
  wait(100ms)
  expect tab.is_visible("This page needs WebGPU.")
}
