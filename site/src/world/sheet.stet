// One map as it unfolds in time: the survey spreads, and then the road creeps along its line.
import shading { Vec2 }
import ../country/brush { Brush, Rounding, next_rounding }
import ../rules/county { County, Purchase }
import ../rules/farms { Farm }
import ../rules/grid { Peg }
import ../rules/land { Land }
import ../rules/pieces { Piece }
import ../rules/route { Route, is_drivable }
import ../rules/stations { StationIndex }
import ./centerline { Centerline }
import ./crossings { Crossings }
import ./places { place_of, stride_of }
import ./tracery { Tracery }

const crowns_surveyed_per_second = 700
const pegs_built_per_second = 20

// A farm's fields are all cleared this long after its road opens.
pub const seconds_to_settle = 4

// This keeps a wide survey from holding up the frames.
const most_stations_per_second = 200_000

pub fn stations_surveyed_in(seconds: F32) -> Size {
  (seconds * most_stations_per_second).to_int_clamped(1, 10_000)
}

// `farm` is a position in the county's list, and `began` is the time when the work did. `line` is
// only the new road, while `journey` follows the pieces all the way `from_town`.
pub data Road {
  farm: Size,
  route: Route,
  line: Centerline,
  from_town: List<Piece>,
  journey: Centerline,
  began: F32,
}

fn Road.of(purchase: Purchase, shire: County, began: F32) -> Road {
  proved require is_drivable(purchase.route.pieces) and shire.roads.reaches(purchase.route.end())
  claim result.farm == purchase.farm and result.route == purchase.route

  from_town = shire.roads.way_to(purchase.route.end())
  (line, journey) = (Centerline.of(purchase.route.pieces), Centerline.of(from_town))
  Road { farm: purchase.farm, route: purchase.route, line, from_town, journey, began }
}

fn Road.add_traffic(self, edit journeys_through: Map<StationIndex, Int>) {
  for piece in @from_town { journeys_through.get_or_insert(piece.to.index(), 0) += 1 }
}

pub fn Road.end(self) -> Vec2 { place_of(@route.end().peg) }

pub fn Road.last_direction(self) -> Vec2 { stride_of(@route.end().heading).normalize_or_zero() }

pub fn Road.opens(self) -> F32 { @began + @line.length / pegs_built_per_second }

pub fn Road.length_built(self, time: F32) -> F32 { (time - @began) * pegs_built_per_second }

pub type Sheet {
  pub readonly county: County,
  pub readonly roads: List<Road> = [],
  pub readonly time: F32 = 0,
  pub readonly tracery: Tracery = Tracery(),
  pub readonly crossings: Crossings = Crossings(),
  pub readonly last_answered: Size? = none,
  pub readonly is_sculpted: Bool = false,
  pub readonly rounding: Rounding = 0,
  clock: F64 = 0,
  journeys_through: Map<StationIndex, Int> = Map(),
}
  // The roads that are drawn are made of the pieces that were paid for, each exactly once.
  claim @roads.flat_map(road => road.route.pieces) == @county.roads.pieces
  claim every road in @roads {
    is_drivable(road.route.pieces) and identical(road.line, Centerline.of(road.route.pieces))
  }
  // A cart's journey goes from the town to its farm, over those same pieces.
  claim every road in @roads {
    @county.roads.leads_to(road.route.end(), road.from_town)
      and identical(road.journey, Centerline.of(road.from_town))
  }
  // Each road is the one that its farm was sold, and each farm that's served has just one.
  claim every road in @roads { @county.farms.get(road.farm)?.answer == :served(road.route) }
  claim every k, farm in @county.farms {
    if farm.answer is :served(_) {
      any road in @roads { road.farm == k }
    }
  }
  claim every later, road in @roads {
    every earlier in 0..later { @roads[earlier].farm != road.farm }
  }
  claim @is_sculpted or @rounding == 0
  // No method can put another county in this one's place.
  claim every method { @county.follows(old @county) }
  claim every method except [add_farm] { @county.farms.size == old @county.farms.size }
  claim every method except [grant] { @county.budget == old @county.budget }
  claim every method except [sculpt, reshape] { @county.roads.land == old @county.roads.land }
  // A map only counts as blank while it has no farms, and its land is as it began.
  claim every method {
    if @is_blank() {
      (old self).is_blank() and @county.farms.is_empty() and @county.roads == old @county.roads
    }
  }

pub fn Sheet.new(take shire: County) -> Sheet {
  proved require shire.is_unsurveyed()
  claim result.county == shire

  Sheet { county: shire }
}

// Every road has been open for a while, so it has its fields and its cart.
pub fn Sheet.restored(
  take shire: County,
  bought: [Purchase],
  is_sculpted: Bool = false,
  rounding: Rounding = 0,
) -> Sheet {
  proved require is_sculpted or rounding == 0
  proved require shire.has_bought(bought)
  claim result.county == shire and result.is_sculpted == is_sculpted and result.rounding == rounding

  roads = bought.map(purchase => {
    new = Road.of(purchase, shire, 0)
    Road { ..new, began: -new.opens() - seconds_to_settle }
  })

  var journeys_through = Map<StationIndex, Int>(), crossings = Crossings()
  for road in roads {
    road.add_traffic(edit journeys_through)
    crossings.add_road(road.route.pieces, road.line, shire.roads.land)
  }

  proof flat_map_same(roads, road => road.route.pieces, bought, purchase => purchase.route.pieces)
  Sheet { county: shire, roads, crossings, is_sculpted, rounding, journeys_through }
}

pub fn Sheet.add_farm(edit self, name: Str, peg: Peg) {
  claim @county.farms == old @county.farms + [Farm { name, peg }]
  claim @county.sites() == old @county.sites() + [Farm { name, peg }.site()]

  @county.add_farm(name, peg)
}

pub fn Sheet.grant(edit self, crowns: Size) {
  claim @county.budget == old @county.budget + crowns

  @county.grant(crowns)
}

// Nothing would be lost by leaving it.
pub fn Sheet.is_blank(self) -> Bool { @county.farms.is_empty() and not @is_sculpted }

pub fn Sheet.is_building(self) -> Bool { @roads.last() is some(road) and @time < road.opens() }

pub fn Sheet.is_busy(self) -> Bool { @is_building() or @county.next_farm() is not none }

pub fn Sheet.is_surveying(self) -> Bool { @is_busy() and not @is_building() }

pub fn Sheet.has_open_road(self, farm: Size) -> Bool {
  @roads.any(road => road.farm == farm and road.opens() <= @time)
}

// The same map, at a time when every road has been finished and has its fields.
pub fn Sheet.once_settled(self) -> Sheet {
  claim result.county == @county

  time = max(@time, @roads.last()?.opens() else 0) + seconds_to_settle
  Sheet { ..self, time, clock: F64(time) }
}

// After some days, one frame would be too short to add to an F32, and no road would ever open.
pub fn Sheet.pass_time(edit self, seconds: F32) {
  @clock += F64(seconds)
  @time = F32(@clock)
}

pub fn Sheet.sculpt(edit self, held: Brush, seconds: F32) {
  @reshape(held.sculpt(@county.roads, seconds, @rounding))
}

// This is for an undo as well as a dab, so a map is never blank again after either.
pub fn Sheet.reshape(edit self, take wanted: Land) {
  @county.reshape(wanted)
  @is_sculpted = true
  @rounding = next_rounding(@rounding)
}

// Unless a road is being built or there was nothing to do, the farms are nearer to their answers.
pub spec fn Sheet.has_got_on(self, earlier: Sheet) -> Bool {
  @is_building()
    or earlier.county.next_farm() is none
    or @county.work_left() < earlier.county.work_left()
}

// Time runs `haste` times as fast while there's work to do.
pub fn Sheet.step(edit self, seconds: F32, haste: F32 = 1) {
  claim @has_got_on(old self)

  @pass_time(if @is_busy() { seconds * haste } else { seconds })
  if @is_building() { return }

  // A survey gathers pace, so that a hopeless one doesn't drag on.
  pace = crowns_surveyed_per_second + F32(@county.survey?.reach else 0) / 2
  crowns = (seconds * haste * pace).to_int_clamped(1, 10_000)
  is_fresh = @county.survey is none
  answered = @county.work(crowns, stations_surveyed_in(seconds))
  if @county.survey is some(search) {
    if is_fresh { @tracery = Tracery() }
    @tracery.follow(search, @time)
  }

  farm = answered else return
  @last_answered = farm
  :served(bought) = @county.farms[farm].answer else return
  road = Road.of(Purchase { farm, route: bought }, @county, @time)
  road.add_traffic(edit @journeys_through)
  @crossings.add_road(bought.pieces, road.line, @county.roads.land)
  @roads.push(road)
}

// The number of farms whose carts go over a piece.
pub fn Sheet.traffic(self, piece: Piece) -> Int { @journeys_through.get(piece.to.index()) else 0 }
