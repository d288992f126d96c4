// Everything that the page shows, and the things that a person can do to it.
import shading { Vec2 }
import ../country/brush { Brush }
import ../country/mountains { new_country }
import ../country/names { farm_name }
import ../rules/county { County }
import ./places { peg_near }
import ./sheet { Sheet }

const first_budget = 50_000
pub const grant_size = 5000

pub type Refusal = off_the_map | in_the_lake | too_close

pub type World { pub readonly seed: Size, pub readonly map: Sheet }

pub fn World.new(seed: Size) -> World {
  country = new_country(seed)
  World { seed, map: Sheet(County(country.land, country.town, first_budget)) }
}

pub fn World.step(edit self, seconds: F32, held: Brush? = none) {
  if held is some(tool) { @map.sculpt(tool, seconds) } else { @map.step(seconds) }
}

pub fn World.grant(edit self) { @map.county.grant(grant_size) }

pub fn World.place_farm(edit self, place: Vec2) {
  peg = peg_near(place) else fail Refusal.off_the_map
  edit shire = @map.county
  if not shire.roads.land.is_dry(peg) { fail Refusal.in_the_lake }
  neighbors = shire.farms.map(farm => farm.peg) + [shire.roads.town]
  if neighbors.any(other => other.squared_distance(peg) < 3 * 3) { fail Refusal.too_close }
  shire.add_farm(farm_name(@seed, shire.farms.size), peg)
}
