// Other orders that the same farms might have come in.
import random
import ../rules/county { County }

pub table Order | label: Str {
  reversed      | "Reversed"
  nearest_first | "Nearest first"
  highest_first | "Highest first"
  shuffled      | "Shuffled"
}

// Gives positions in the county's list of farms. Only a shuffle depends on the seed.
pub fn Order.arrange(self, shire: County, seed: Size) -> List<Size> {
  var positions = List<Size>.filled_by(shire.farms.size, k => k), dice = random.new(seed)
  match self {
    :reversed => positions.reverse()
    :nearest_first => positions.sort_by(k => shire.farms[k].peg.squared_distance(shire.roads.town))
    :highest_first => positions.sort_by(k => -shire.roads.land.height(shire.farms[k].peg))
    :shuffled => dice.shuffle(edit positions)
  }

  positions
}

// A county with the same land and budget, and no roads yet, whose farms wait in the given order.
pub fn replay(shire: County, positions: [Size]) -> County {
  var other = County(shire.roads.land, shire.roads.town, shire.budget)
  for k in positions { other.add_farm(shire.farms[k].name, shire.farms[k].peg) }
  other
}
