const no_difference = Difference { extra: 0, only_first: [], only_second: [] }

fn verdict_on(extra: Int, only_first: List<Text> = [], only_second: List<Text> = []) -> Text {
  by_order = Difference { extra, only_first, only_second }
  Findings { spent_afresh: 1200, by_history: no_difference, by_order }.verdict()
}

fn caveat_on(extra: Int, only_first: List<Text> = [], only_second: List<Text> = []) -> Text? {
  by_history = Difference { extra, only_first, only_second }
  Findings { spent_afresh: 1200, by_history, by_order: no_difference }.caveat()
}

test "two orders are compared by price, unless they serve different farms" {
  expect verdict_on(0) == "The two orders cost the same."
  expect verdict_on(20) == "The other order costs 20 crowns more than yours."
  expect verdict_on(-1) == "The other order costs 1 crown less than yours."
  expect verdict_on(-580, only_first: ["Far End"]) == "Only your order serves Far End."
  expect verdict_on(0, only_second: ["Top", "Mill"]) == "Only the other order serves Top and Mill."
  expect verdict_on(7, only_first: ["Ash", "Elm", "Oak"], only_second: ["Yew"])
    == "Only your order serves Ash, Elm and Oak, and only the other serves Yew."
}

test "sculpting and grants are mentioned if they changed the sum or the farms, and not otherwise" {
  sum = "Sculpting or a grant made a difference, so this compares your order built afresh, which spends 1,200 crowns."
  expect caveat_on(0) is none
  expect caveat_on(each(-1, 1)) == sum
  expect caveat_on(0, only_first: ["Ash"]) == "{sum} Your map serves Ash, and it doesn't."
  expect caveat_on(0, only_second: ["Elm"]) == "{sum} It serves Elm, and your map doesn't."
  expect caveat_on(5, only_first: ["Ash"], only_second: ["Elm", "Oak"])
    == "{sum} It serves Elm and Oak, and your map doesn't. Your map serves Ash, and it doesn't."
}
