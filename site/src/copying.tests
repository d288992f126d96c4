// Saving a copy of a map, and opening one.
import shading { vec2 }
import test_tabs { BrowserTab, css, wait }
import ./support/landmarks { the_three }
import ./support/opening { open_map, open_page, reload }
import ./support/panel { await_answers, money, prices }
import ./support/playing { choose_file, place }
import ./world/saved_map { SavedMap }

with test_tabs

fn shows_the_three(tab: BrowserTab) -> Bool {
  tab.is_visible("Wethermere")
    and prices(tab) == ["27,882", "25,820", "3,646"]
    and money(tab) == "2,652 crowns left of 60,000"
    and not tab.is_checked("Let settlers come")
}

test "a copy has its roads at the prices that were paid, here, after a reload and in another browser" {
  set_time_limit(20m)
  tab = open_map(the_three)
  for _ in 0..2 { tab.click("Grant 5,000") }
  await_answers(tab)
  tab.click("Save a copy")
  [file] = tab.downloads() else panic("a copy is one file")
  expect file.name == "Wethermere.json" and shows_the_three(tab)

  tab.click("New country")
  tab.click("Leave")
  wait(200ms)
  expect prices(tab).is_empty()
  choose_file(tab, file.body)
  expect shows_the_three(tab)
  reload(tab)
  expect shows_the_three(tab)

  // A settler has come to this one, so it asks.
  other = open_page(browser: "other")
  wait(1s)
  for answer in ["Cancel", "Leave"] {
    choose_file(other, file.body)
    expect other.is_visible("Leave this country?")
    other.click(answer)
    wait(200ms)
    expect shows_the_three(other) == (answer == "Leave")
  }
}

const png_signature: [u8] = [137, 80, 78, 71, 13, 10, 26, 10]

test "a file that isn't a whole map, or breaks a rule, is refused unasked and changes nothing" {
  set_time_limit(20m)
  tab = open_map([vec2(80, 24)])
  tab.click("Save a copy")
  whole = tab.downloads()[0].text()
  place(tab, [vec2(30, 70)])

  saved = SavedMap.read(whole)
  var raised = copy saved, broken = copy saved
  raised.land.set_height(saved.farms[0], saved.land.height(saved.farms[0]) + 500)
  _ = broken.roads[0].route.pieces.remove(saved.roads[0].route.pieces.size / 2)
  for (contents, reason) in [
    (List<u8>(), "It isn't a whole map."),
    (concat([png_signature]), "It isn't a whole map."),
    (concat([whole[..whole.size / 2]]), "It isn't a whole map."),
    (SavedMap { ..saved, budget: 1000 }.text().into_bytes(), "It spends more than its budget."),
    (raised.text().into_bytes(), "The road to Thornfold is too steep."),
    (broken.text().into_bytes(), "The road to Thornfold has a piece that's joined to nothing."),
  ] {
    choose_file(tab, contents)
    expect tab.is_visible("That file couldn't be opened. {reason}")
    expect not tab.is_visible("Leave this country?")
    wait(11s)
    expect tab.count(css(".toast")) == 0
  }

  for _ in 0..2 {
    expect prices(tab) == ["1,511", "2,763"] and money(tab) == "45,726 crowns left of 50,000"
    reload(tab)
  }
}
