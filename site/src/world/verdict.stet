// What a comparison has found, in figures and in words.
import ../rules/county { County }
import ../rules/grid { Peg }
import ../rules/route { price_of }
import ./report { in_crowns, listed }
import ./world { World }

// How a second county differs from a first: what more it spent, and the farms that only one serves.
pub data Difference { extra: Int, only_first: List<Text>, only_second: List<Text> }

pub spec fn Difference.is_between(self, first: County, second: County) -> Bool {
  @extra == price_of(second.roads.pieces) - price_of(first.roads.pieces)
    and @only_first == names_only_in(first, second)
    and @only_second == names_only_in(second, first)
}

spec fn names_only_in(one: County, other: County) -> List<Text> {
  one.farms
    .filter(farm => farm.answer is :served(_) and not serves(other, farm.peg))
    .map(farm => farm.name)
}

spec fn serves(shire: County, peg: Peg) -> Bool {
  any farm in shire.farms { farm.peg == peg and farm.answer is :served(_) }
}

fn Difference.between(first: County, second: County) -> Difference {
  claim result.is_between(first, second)

  Difference {
    extra: second.spent - first.spent,
    only_first: served_only_by(first, second),
    only_second: served_only_by(second, first),
  }
}

fn served_only_by(one: County, other: County) -> List<Text> {
  claim result == names_only_in(one, other)

  shared = Set.of(other.farms.filter(farm => farm.answer is :served(_)).map(farm => farm.peg))
  prove every peg: Peg { shared.has(peg) == serves(other, peg) }
  one.farms
    .filter(farm => farm.answer is :served(_) and not shared.has(farm.peg))
    .map(farm => farm.name)
}

// `by_history` goes from the person's map to their order built afresh, and `by_order` goes from
// that to the other order.
pub data Findings { spent_afresh: Int, by_history: Difference, by_order: Difference }

pub fn Findings.of(scene: World) -> Findings? {
  claim (result is none) == (scene.theirs is none or scene.is_busy())
  claim if result is some(found) {
    scene.afresh is some(afresh)
      and scene.theirs is some(other)
      and (every farm in afresh.farms { farm.is_answered() })
      and (every farm in other.county.farms { farm.is_answered() })
      and (every farm in scene.map.county.farms { farm.is_answered() })
      and found.spent_afresh == price_of(afresh.roads.pieces)
      and found.by_history.is_between(scene.map.county, afresh)
      and found.by_order.is_between(afresh, other.county)
  }

  if scene.is_busy() { return none }
  afresh = try scene.afresh
  other = try scene.theirs
  Findings {
    spent_afresh: afresh.spent,
    by_history: Difference.between(scene.map.county, afresh),
    by_order: Difference.between(afresh, other.county),
  }
}

// Two totals are only worth comparing if they served the same farms.
pub fn Findings.verdict(self) -> Text {
  Difference { extra, only_first, only_second } = @by_order
  (ours, theirs) = (listed(only_first), listed(only_second))
  match (only_first.is_empty(), only_second.is_empty()) {
    (false, false) => "Only your order serves {ours}, and only the other serves {theirs}."
    (false, true) => "Only your order serves {ours}."
    (true, false) => "Only the other order serves {theirs}."
    (true, true) if extra == 0 => "The two orders cost the same."
    (true, true) => "The other order costs {in_crowns(extra.abs())} {if extra > 0 { "more" } else { "less" }} than yours."
  }
}

// Says why the verdict can't be read off the two maps, if it can't.
pub fn Findings.caveat(self) -> Text? {
  claim (result is none)
    == (@by_history.extra == 0
      and @by_history.only_first.is_empty()
      and @by_history.only_second.is_empty())

  Difference { extra, only_first, only_second } = @by_history
  if extra == 0 and only_first.is_empty() and only_second.is_empty() { return none }

  var said = "Sculpting or a grant made a difference, so this compares your order built afresh, "
  said.add("which spends {in_crowns(@spent_afresh)}.")
  if not only_second.is_empty() {
    said.add(" It serves {listed(only_second)}, and your map doesn't.")
  }

  if not only_first.is_empty() {
    said.add(" Your map serves {listed(only_first)}, and it doesn't.")
  }

  said
}
