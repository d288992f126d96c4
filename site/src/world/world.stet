// Everything that the page shows, and the things that a person can do to it.
import shading { Vec2 }
import ../country/brush { Brush }
import ../country/mountains { new_country }
import ../country/names { farm_name }
import ../country/settlers { settlers_choice, solitude }
import ../rules/county { County }
import ../rules/grid { Peg }
import ./places { peg_near }
import ./sheet { Sheet }

const first_budget = 50_000
pub const grant_size = 5000

pub type Refusal = off_the_map | in_the_lake | too_close

pub type World { pub readonly seed: Size, pub readonly map: Sheet }

pub fn World.new(seed: Size) -> World {
  country = new_country(seed)
  World { seed, map: Sheet(County(country.land, country.town, first_budget)) }
}

pub fn World.step(edit self, seconds: F32, held: Brush? = none) {
  if held is some(tool) { @map.sculpt(tool, seconds) } else { @map.step(seconds) }
}

pub fn World.grant(edit self) { @map.county.grant(grant_size) }

pub fn World.place_farm(edit self, place: Vec2) {
  peg = peg_near(place) else fail Refusal.off_the_map
  shire = @map.county
  if not shire.roads.land.is_dry(peg) { fail Refusal.in_the_lake }
  if solitude(shire, peg) < 3 { fail Refusal.too_close }
  @add_farm(peg)
}

// A settler comes once the road builders have had a rest, unless the money has run out.
pub fn World.welcome_settlers(edit self) {
  shire = @map.county
  rested_at = (@map.roads.last()?.opens() else -1) + 1.6
  if @map.is_busy() or @map.time < rested_at { return }
  if shire.farms.any(farm => farm.answer is :short(_, _)) { return }
  if settlers_choice(shire, @seed) is some(peg) { @add_farm(peg) }
}

fn World.add_farm(edit self, peg: Peg) {
  @map.county.add_farm(farm_name(@seed, @map.county.farms.size), peg)
}
