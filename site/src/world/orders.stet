// Other orders that the same farms might have come in.
import random
import ../rules/county { County }

pub table Order | label: Str {
  reversed      | "Reversed"
  nearest_first | "Nearest first"
  highest_first | "Highest first"
  shuffled      | "Shuffled"
}

// The two have the same land, town and budget, and each farm in one is in the other exactly once.
pub spec fn differ_only_in_order(ours: County, theirs: County) -> Bool {
  theirs.roads.land == ours.roads.land
    and theirs.roads.town == ours.roads.town
    and theirs.budget == ours.budget
    and is_permutation(theirs.sites(), ours.sites())
}

// A county either starts from nothing, or goes on with the land, the budget and the roads it had.
pub spec fn keeps_its_terms(before: County?, after: County) -> Bool {
  after.is_unsurveyed()
    or before is some(was)
      and after.roads.land == was.roads.land
      and after.budget == was.budget
      and after.follows(was)
}

pub fn first_to_last(shire: County) -> List<Size> { List<Size>.filled_by(shire.farms.size, k => k) }

// Gives positions in the county's list of farms. Only a shuffle depends on the seed.
pub fn Order.arrange(self, shire: County, seed: Size) -> List<Size> {
  claim is_permutation(result, first_to_last(shire))
  claim every k in 1..result.size {
    (one, next) = (shire.farms[result[k - 1]].peg, shire.farms[result[k]].peg)
    match self {
      :reversed => result[k - 1] > result[k]
      :nearest_first =>
        one.squared_distance(shire.roads.town) <= next.squared_distance(shire.roads.town)
      :highest_first => shire.roads.land.height(one) >= shire.roads.land.height(next)
      :shuffled => true
    }
  }

  var positions = first_to_last(shire), dice = random.new(seed)
  match self {
    :reversed => positions.reverse()
    :nearest_first => positions.sort_by(k => shire.farms[k].peg.squared_distance(shire.roads.town))
    :highest_first => positions.sort_by(k => -shire.roads.land.height(shire.farms[k].peg))
    :shuffled => dice.shuffle(edit positions)
  }

  positions
}

// A county with the same land and budget, and no roads yet, whose farms wait in the given order.
pub fn replay(shire: County, positions: [Size]) -> County {
  proved require is_permutation(positions, first_to_last(shire))
  claim differ_only_in_order(shire, result) and result.is_unsurveyed()
  claim result.sites() == positions.map(k => shire.farms[k].site())

  var other = County(copy shire.roads.land, shire.roads.town, shire.budget)
  for done, k in positions {
    invariant other.budget == shire.budget and other.is_unsurveyed() and other.farms.size == done
    invariant every at, farm in other.farms { farm.site() == shire.farms[positions[at]].site() }

    other.add_farm(shire.farms[k].name, shire.farms[k].peg)
  }

  prove other.sites() == positions.map(k => shire.farms[k].site())
  prove shire.sites() == first_to_last(shire).map(k => shire.farms[k].site())
  other
}

pub fn start_again(shire: County) -> County {
  claim differ_only_in_order(shire, result) and result.is_unsurveyed()
  claim result.sites() == shire.sites()

  replay(shire, first_to_last(shire))
}
