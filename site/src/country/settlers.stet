// Settlers choose their own farms, for someone who would rather watch.
import random
import ../rules/county { County }
import ../rules/grid { Peg, columns, rows }
import ../rules/land { Land }
import ./mountains { is_well_inland }

const steepest_percent = 42
const elbow_room = 13

// They look at eighty sites, and like the high and lonely ones. This is none if they found no
// room.
pub fn settlers_choice(shire: County, seed: Size) -> Peg? {
  claim every farm in shire.farms { result != farm.peg }

  var dice = random.stream(seed, shire.farms.size)
  country = shire.roads.land
  List
    .filled_by(80, _ => Peg { x: dice.between(6, columns - 7), y: dice.between(6, rows - 7) })
    .filter(peg => is_well_inland(country, peg) and solitude(shire, peg) >= elbow_room)
    .filter(peg => has_room_for_fields(country, peg))
    .max_by(peg => min(solitude(shire, peg), 30) * 60 + country.height(peg))
}

// The crest of a ridge is level, so this looks at the ground on every side.
fn has_room_for_fields(country: Land, peg: Peg) -> Bool {
  every heading in 0..16 {
    country.squared_slope(peg.ahead(heading, 1) else peg) <= steepest_percent * steepest_percent
  }
}

// The distance to the town or the nearest farm, in whole pegs.
pub fn solitude(shire: County, peg: Peg) -> Int {
  claim every farm in shire.farms { farm.peg != peg or result == 0 }

  var least = peg.squared_distance(shire.roads.town)
  for k, farm in shire.farms {
    invariant least >= 0 and every done in 0..k { shire.farms[done].peg != peg or least == 0 }

    least = min(least, peg.squared_distance(farm.peg))
  }

  F64(least).sqrt().floor().to_int_clamped()
}
