// Helpers that read the panel, and wait for what it says.
import test_tabs { BrowserTab, becomes_true, css, wait }

fn text_of(tab: BrowserTab, selector: Str) -> Text {
  [text] = tab.texts(css(selector)) else panic("there should be one {selector}")
  text
}

pub fn news(tab: BrowserTab) -> Text { text_of(tab, ".news") }

pub fn money(tab: BrowserTab) -> Text { text_of(tab, ".budget h2") }

// Each kind of piece, with the crowns and the length that have been bought.
pub fn outlays(tab: BrowserTab) -> List<Text> {
  (kinds, figures) = (tab.texts(css(".budget dt")), tab.texts(css(".budget dd")))
  expect kinds.size == figures.size
  List.filled_by(kinds.size, k => "{kinds[k]} {figures[k]}")
}

// The whole ledger, a row at a time.
pub fn cells(tab: BrowserTab) -> List<Text> { tab.texts(css(".ledger td")) }

// What each farm's road cost, or why it has none.
pub fn prices(tab: BrowserTab) -> List<Text> { tab.texts(css(".ledger td:nth-child(2)")) }

pub fn their_prices(tab: BrowserTab) -> List<Text> { tab.texts(css(".ledger td:nth-child(3)")) }

pub fn is_zoomed_in(tab: BrowserTab) -> Bool {
  tab.attribute("Zoom out", "aria-disabled") != "true"
}

pub fn await_answers(tab: BrowserTab) {
  wait(200ms)
  expect becomes_true(300s, () => tab.count(css(".ledger td", text: "waiting")) == 0)
}

// Until there's a verdict, the page has news of a survey or a road.
pub fn await_verdict(tab: BrowserTab) -> Text {
  wait(200ms)
  expect becomes_true(300s, () => news(tab).cut(' ').0 is "The" | "Only")
  news(tab)
}
