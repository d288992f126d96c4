// What the browser keeps of a map, in the country that the page opens with.
import shading { vec2 }
import test_tabs { BrowserTab, becomes_true, css, wait }
import ./rules/grid { Peg }
import ./support/landmarks { the_six }
import ./support/opening { open_map, open_page, reload }
import ./support/panel { await_answers, money, news, prices }
import ./support/playing { choose_file, compare, kept, place, press, sculpt, while_pressing }
import ./world/places { peg_near }
import ./world/saved_map { SavedMap }
import ./world/world { World }

with test_tabs

test "six farms come back through two reloads, and the short one is served after three grants" {
  set_time_limit(20m)
  tab = open_map(the_six[..3])
  reload(tab)
  for _ in 0..20 {
    expect not news(tab).contains("Surveying")
    wait(200ms)
  }

  expect prices(tab) == ["1,511", "2,763", "25,269"] and not tab.is_checked("Let settlers come")
  expect money(tab) == "20,457 crowns left of 50,000"

  place(tab, the_six[3..])
  reload(tab)
  expect news(tab) == "Surveying for Birkbeck…"
  await_answers(tab)
  expect prices(tab)[3..] == ["4,934", "14,237 short", "4,969"]

  for _ in 0..3 { tab.click("Grant 5,000") }
  await_answers(tab)
  expect prices(tab)[4] == "24,791" and money(tab) == "763 crowns left of 65,000"
  expect tab.browser_messages().is_empty()
}

fn after_a_hill(is_reloaded: Bool) -> SavedMap {
  tab = open_map([vec2(80, 24)])
  before = kept(tab)
  sculpt(tab, "Raise", vec2(66, 30))
  if is_reloaded { reload(tab) }
  hill = Peg { x: 66, y: 30 }
  expect kept(tab).land.height(hill) > before.land.height(hill) + 300
  expect kept(tab).roads == before.roads and prices(tab) == ["1,511"]

  place(tab, [vec2(100, 32)])
  after = kept(tab)
  tab.store(:local, "map", none)
  tab.close()
  after
}

test "a hill comes back, and the next farm gets the road that it would have without the reload" {
  set_time_limit(20m)
  reloaded = after_a_hill(true)
  expect reloaded.roads.size == 2 and reloaded == after_a_hill(false)
}

test "a stroke is kept the moment that it ends, and New country still asks before it's lost" {
  set_time_limit(8m)
  tab = open_map()
  before = kept(tab)
  tab.click("Raise")
  while_pressing(tab, vec2(66, 30), () => {
    wait(2s)
    expect kept(tab) == before
  })

  reload(tab)
  expect kept(tab).land != before.land
  tab.click("New country")
  expect tab.is_visible("Leave this country?")
}

test "a reload during the survey, and another while the road creeps, leave one farm and one road" {
  set_time_limit(20m)
  tab = open_map()
  press(tab, vec2(64, 80))
  wait(1s)
  reload(tab)
  expect prices(tab) == ["waiting"]
  expect becomes_true(300s, () => prices(tab) == ["27,882"])
  reload(tab)
  expect prices(tab) == ["27,882"] and money(tab) == "22,118 crowns left of 50,000"

  // The next survey would have to wait for a road that wasn't finished.
  press(tab, vec2(80, 24))
  wait(200ms)
  expect news(tab) == "Surveying for Ashthwaite…" and kept(tab).roads.size == 1
}

test "a grant, a new country and the settlers' switch are kept, and a comparison isn't" {
  set_time_limit(8m)
  tab = open_map()
  tab.click("New country")
  wait(200ms)
  town = tab.texts(css(".label"))
  tab.click("Grant 5,000")
  wait(200ms)
  tab.click("Let settlers come")
  reload(tab)
  expect tab.texts(css(".label")) == town and town != ["Wethermere"]
  expect tab.is_checked("Let settlers come") and money(tab) == "55,000 crowns left of 55,000"

  expect becomes_true(120s, () => prices(tab).size == 2)
  compare(tab)
  expect tab.count(css("canvas")) == 2
  reload(tab)
  expect tab.count(css("canvas")) == 1 and prices(tab).size == 2
}

test "a kept map that can't be read, or that breaks a rule, gives way to a first visit" {
  set_time_limit(8m)
  forged = SavedMap { ..SavedMap.of(World(5), false), budget: 1000 }
  (text, reason) = each(
    (Text("\{"), "It isn't a whole map."),
    (forged.text(), "Its budget isn't one that grants could have made."),
  )
  tab = open_page(stored: text)
  wait(1s)
  expect tab.is_visible("The kept map couldn't be opened. {reason}")
  expect tab.texts(css(".label")) == ["Wethermere", "Thornfold"]
}

const overtaken = "Your map isn't being kept. Another tab has changed the kept map."

fn warnings(tab: BrowserTab) -> List<Text> { tab.texts(css(".lapse")) }

test "once another tab has changed the kept map, this one says so, goes on, and keeps nothing" {
  set_time_limit(20m)
  first = open_map([vec2(80, 24)])
  second = open_page()
  expect prices(second) == ["1,511"] and warnings(first).is_empty() and warnings(second).is_empty()

  place(first, [vec2(30, 70)])
  expect warnings(second) == [overtaken]
  place(second, [vec2(100, 32)])
  expect prices(second) == ["1,511", "4,934"] and warnings(first).is_empty()
  second.click("Save a copy")
  expect SavedMap.read(second.downloads()[0].text()).farms.last() == Peg { x: 100, y: 32 }

  third = open_page()
  expect prices(third) == ["1,511", "2,763"] and money(third) == "45,726 crowns left of 50,000"
  reload(second)
  expect second.browser_messages() == ["Leave site?"]
  expect prices(second) == ["1,511", "2,763"] and warnings(second).is_empty()
}

test "of several tabs that change the map in the same frame, just one goes on keeping it" {
  set_time_limit(8m)
  tabs = [open_map(), open_page(), open_page()]
  for k, tab in tabs { press(tab, the_six[k]) }
  wait(1s)
  expect tabs.count(tab => warnings(tab) == [overtaken]) == 2
  for k, tab in tabs {
    expect warnings(tab).is_empty() == (kept(tab).farms.last() == peg_near(the_six[k]))
  }
}

test "a tab that never heard of another's change doesn't write over it, and warns while comparing" {
  set_time_limit(8m)
  tab = open_map()
  unheard_of = SavedMap.of(World(5), false)
  tab.store(:local, "map", unheard_of.text(), is_heard: false)
  for farm in the_six[..2] { press(tab, farm) }
  wait(200ms)
  compare(tab)
  expect warnings(tab) == [overtaken] and kept(tab) == unheard_of
}

test "with storage full, the page warns at the next farm, until there's room to keep it again" {
  set_time_limit(8m)
  tab = open_map()
  tab.set_storage_full(true)
  wait(200ms)
  expect warnings(tab).is_empty()
  place(tab, [vec2(80, 24)])
  expect warnings(tab)
    == ["Your map isn't being kept. This browser's storage is full, or turned off."]

  has_room = each(true, false)
  tab.set_storage_full(not has_room)
  tab.click("Grant 5,000")
  wait(200ms)
  expect warnings(tab).is_empty() == has_room
  reload(tab)
  expect tab.browser_messages().is_empty() == has_room and prices(tab).is_empty() != has_room
}

test "a map that grows too large to be opened again doesn't take the place of the one that's kept" {
  set_time_limit(8m)
  greatest = SavedMap { ..SavedMap.of(World(1), false), seed: 1 << 56, budget: 1_000_000_000_000 }
  tab = open_map()
  choose_file(tab, greatest.text())
  tab.click("Grant 5,000")
  tab.click("Let settlers come")
  wait(1s)
  expect warnings(tab) == ["Your map isn't being kept. It has grown too large to be opened again."]
  expect kept(tab).budget == greatest.budget and prices(tab).size == 1
}
