fn verdict_on(extra: Int, only_first: List<Text> = [], only_second: List<Text> = []) -> Text {
  Findings { by_order: Difference { extra, only_first, only_second } }.verdict()
}

test "two orders are compared by price, unless they serve different farms" {
  expect verdict_on(0) == "The two orders cost the same."
  expect verdict_on(20) == "The other order costs 20 crowns more than yours."
  expect verdict_on(-1) == "The other order costs 1 crown less than yours."
  expect verdict_on(-580, only_first: ["Far End"]) == "Only your order serves Far End."
  expect verdict_on(0, only_second: ["Top", "Mill"]) == "Only the other order serves Top and Mill."
  expect verdict_on(7, only_first: ["Ash", "Elm", "Oak"], only_second: ["Yew"])
    == "Only your order serves Ash, Elm and Oak, and only the other serves Yew."
}
