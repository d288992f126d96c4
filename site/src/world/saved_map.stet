// A map as it's kept in the browser, and as it's saved in a file.
import json { Json }
import ../country/brush { Rounding, rounding_count }
import ../country/names { farm_name }
import ../rules/county { Breach, County, Purchase }
import ../rules/grid { Peg }
import ../rules/inspection { Flaw }
import ../rules/land { Land }
import ../rules/route
import ../rules/stations { StationIndex }
import ./sheet { Sheet }
import ./world { World, first_budget, grant_size, least_solitude }

// These keep a forged file from using up the page's memory, or overflowing its sums. A country with
// 872 farms, and no room for another, took 1 MB, with 4,859 pieces and 70,305 in its journeys.
pub const most_bytes = 20_000_000
const most_pieces = 15_000
const most_pieces_in_journeys = 300_000
const greatest_budget = 1_000_000_000_000

// A file has one number for whether the land was sculpted and for the brush's rounding. It's 0 if
// the land wasn't, and otherwise it's the rounding, with 144 in place of 0.
pub type Dabs = Int where 0 <= it <= rounding_count

fn dabs_of(map: Sheet) -> Dabs {
  if map.is_sculpted and map.rounding == 0 { rounding_count } else { map.rounding }
}

// The names come from the seed. The first `answered` farms have had an answer, and the roads are in
// the order that they were bought.
pub data SavedMap {
  seed: Size,
  settlers_may_come: Bool,
  budget: Size,
  town: Peg,
  farms: List<Peg>,
  answered: Size,
  roads: List<Purchase>,
  dabs: Dabs,
  land: Land,
}

pub SavedMap is Json { is_saved = true }

pub type Fault =
  | not_a_map
  | too_large
  | town_in_the_water
  | farms_too_close
  | flawed_road(farm: Text, flaw: Flaw)
  | spare_road
  | overspent
  | budget_not_granted

// The world has just this land, money, farms and roads.
pub spec fn SavedMap.describes(self, scene: World) -> Bool {
  shire = scene.map.county
  @seed == scene.seed
    and @land == shire.roads.land
    and (@dabs > 0) == scene.map.is_sculpted
    and @dabs % rounding_count == scene.map.rounding
    and @town == shire.roads.town
    and @budget == shire.budget
    and @farms == shire.farms.map(farm => farm.peg)
    and shire.has_answered(@answered)
    and shire.has_bought(@roads)
}

pub fn SavedMap.of(scene: World, settlers_may_come: Bool) -> SavedMap {
  claim result.describes(scene) and result.settlers_may_come == settlers_may_come

  (shire, drawn) = (scene.map.county, scene.map.roads)
  roads = drawn.map(road => Purchase { farm: road.farm, route: road.route })
  proof flat_map_same(drawn, road => road.route.pieces, roads, purchase => purchase.route.pieces)
  SavedMap {
    seed: scene.seed,
    settlers_may_come,
    budget: shire.budget,
    town: shire.roads.town,
    farms: shire.farms.map(farm => farm.peg),
    answered: shire.farms_answered(),
    roads,
    dabs: dabs_of(scene.map),
    land: shire.roads.land,
  }
}

// Farms, answers, roads and money are only ever added, so counting them shows whether the world
// that this was made of has changed, other than by sculpting.
pub fn SavedMap.is_abreast_of(self, scene: World) -> Bool {
  shire = scene.map.county
  (@farms.size, @answered, @roads.size, @budget)
    == (shire.farms.size, shire.farms_answered(), scene.map.roads.size, shire.budget)
}

pub fn SavedMap.text(self) -> Text {
  claim SavedMap.read(result) returns again and again == self

  json.encode(self)
}

pub fn SavedMap.read(text: Str) -> SavedMap {
  claim never panics

  json.try_decode<SavedMap>(text) else fail Fault.not_a_map
}

// The roads come back finished, and the farms that have none are still to be surveyed.
pub fn SavedMap.open(self) -> World {
  claim if succeeds { @describes(result) and result.theirs is none }
  claim if succeeds {
    @land.is_dry(@town) and @budget >= 50_000 and (@budget - 50_000) % 5000 == 0
  }

  claim if succeeds {
    every piece in result.map.county.roads.pieces { route.fits(@land, piece) }
  }

  if @is_too_large() { fail Fault.too_large }
  if @answered > @farms.size { fail Fault.not_a_map }
  if not @land.is_dry(@town) { fail Fault.town_in_the_water }
  if not are_apart(@town, @farms) { fail Fault.farms_too_close }

  sites = List.filled_by(@farms.size, k => (farm_name(@seed, k), @farms[k]))
  shire = County.restored(copy @land, @town, @budget, sites, @answered, @roads) catch breach {
    fail match breach {
      :flawed_road(farm, flaw) => Fault.flawed_road(farm_name(@seed, farm), flaw)
      :spare_road => Fault.spare_road
      :overspent => Fault.overspent
    }
  }

  if @budget < first_budget or (@budget - first_budget) % grant_size != 0 {
    fail Fault.budget_not_granted
  }

  map = Sheet.restored(shire, @roads, is_sculpted: @dabs > 0, rounding: @dabs % rounding_count)
  World.restored(@seed, map)
}

// So a map that comes back is the one that was kept, except that refusals have to be made again.
pub proof fn describes_one_map(saved: SavedMap, kept: World, back: World) {
  require saved.describes(kept) and saved.describes(back)

  spec (before, after) = (kept.map.county, back.map.county)
  claim after.roads == before.roads
    and after.budget == before.budget
    and after.spent == before.spent
  claim back.map.is_blank() == kept.map.is_blank() and back.map.rounding == kept.map.rounding
  claim after.farms.size == before.farms.size and every k, farm in before.farms {
    after.farms[k].peg == farm.peg
      and after.farms[k].reconsidered().answer == farm.reconsidered().answer
  }
}

pub fn SavedMap.is_too_large(self) -> Bool {
  claim result or every road in @roads { road.route.pieces.size <= most_pieces }

  if @budget > greatest_budget or @roads.sum(road => road.route.pieces.size) > most_pieces {
    return true
  }

  var pieces_from_town = Map<StationIndex, Int>()
  for road in @roads {
    for piece in road.route.pieces {
      pieces_from_town[piece.to.index()] = (pieces_from_town.get(piece.from.index()) else 0) + 1
    }
  }

  @roads.sum(road => pieces_from_town.get(road.route.end().index()) else 0)
    > most_pieces_in_journeys
}

fn are_apart(town: Peg, farms: [Peg]) -> Bool {
  claim if result { farms.all_distinct(peg => peg) }

  least = least_solitude * least_solitude
  for k, peg in farms {
    if peg.squared_distance(town) < least { return false }
    if farms[..k].any(earlier => peg.squared_distance(earlier) < least) { return false }
  }

  true
}

pub fn Fault.reason(self) -> Text {
  match self {
    :not_a_map => "It isn't a whole map."
    :too_large => "It's larger than a map can be."
    :town_in_the_water => "Its town is in the water."
    :farms_too_close => "One of its farms is too close to a neighbor."
    :flawed_road(farm, flaw) => "The road to {farm} {in_words(flaw)}."
    :spare_road => "It has a road that no farm was waiting for."
    :overspent => "It spends more than its budget."
    :budget_not_granted => "Its budget isn't one that grants could have made."
  }
}

table in_words(flaw: Flaw) -> Str {
  :too_steep         => "is too steep"
  :turns_too_tightly => "turns too tightly"
  :in_the_water      => "is in the water"
  :joined_to_nothing => "has a piece that's joined to nothing"
  :ends_elsewhere    => "ends somewhere else"
  :not_on_offer      => "has a piece that couldn't have been built there"
}
