// How the maps and the panel fit windows of every size.
import test_tabs { css, wait }
import ./support/landmarks { over_the_river, up_north }
import ./support/looking { our_map, their_map }
import ./support/opening { open_map }
import ./support/panel { await_answers }
import ./support/playing { compare }

with test_tabs

test "on a phone that's held sideways, the two captions don't run into each other" {
  set_time_limit(8m)
  tab = open_map([over_the_river, up_north])
  compare(tab)
  await_answers(tab)
  tab.resize(740, 360)
  expect not tab.overflows_horizontally(css("figcaption"))
}

// The maps share a backdrop and a viewport, so they have to be the same size.
test "in any window, nothing spills sideways, and the two maps are the same size" {
  set_time_limit(8m)
  tab = open_map([over_the_river, up_north])
  compare(tab)
  await_answers(tab)
  for width in [320, 390, 568, 740, 932, 1390] {
    for height in [320, 430, 559, 560, 800, 1200] {
      tab.resize(width, height)
      for part in ["html", "figcaption"] { expect not tab.overflows_horizontally(css(part)) }
      (ours, theirs) = (tab.bounding_box(our_map), tab.bounding_box(their_map))
      expect (ours.width - theirs.width).abs() < 1.0 and (ours.height - theirs.height).abs() < 1.0
    }
  }
}

test "in any window, no button covers a map, and both maps can be enlarged" {
  set_time_limit(8m)
  tab = open_map([over_the_river, up_north])
  compare(tab)
  await_answers(tab)
  for count in [2, 1] {
    for (width, height) in [(320, 568), (740, 360), (740, 560), (1920, 1080), (1390, 800)] {
      tab.resize(width, height)
      maps = tab.bounding_boxes(css("canvas"))
      expect maps.size == count and not tab.overflows_horizontally(css("html"))
      expect tab.bounding_boxes(css("button"))
        .all(button => maps.all(map => not button.overlaps(map)))
    }

    for step in ["Zoom in", "Show all"] { tab.click(step) }
    if count == 2 { tab.click("Back to one map") }
    wait(100ms)
  }
}
