// One map as it unfolds in time: the survey spreads, and then the road creeps along its line.
import ../rules/county { County }
import ../rules/route { Route }
import ./centerline { Centerline }

const crowns_surveyed_per_second = 1100
const pegs_built_per_second = 20

// This keeps a wide survey from holding up the frames.
const most_stations_per_step = 4000

// `farm` is a position in the county's list, and `began` is the time when the work did.
pub data Road { farm: Size, route: Route, line: Centerline, began: F32 }

pub fn Road.opens(self) -> F32 { @began + @line.length / pegs_built_per_second }

pub fn Road.length_built(self, time: F32) -> F32 { (time - @began) * pegs_built_per_second }

pub type Sheet {
  pub county: County,
  pub readonly roads: List<Road> = [],
  pub readonly time: F32 = 0,
}

pub fn Sheet.new(take shire: County) -> Sheet { Sheet { county: shire } }

pub fn Sheet.is_building(self) -> Bool { @roads.last() is some(road) and @time < road.opens() }

pub fn Sheet.is_busy(self) -> Bool { @is_building() or @county.next_farm() is not none }

pub fn Sheet.step(edit self, seconds: F32) {
  @time += seconds
  if @is_building() { return }

  crowns = (seconds * crowns_surveyed_per_second).to_int_clamped(1, 10_000)
  farm = @county.work(crowns, most_stations_per_step) else return
  if @county.farms[farm].answer is :served(bought) {
    @roads.push(Road { farm, route: bought, line: Centerline.of(bought.pieces), began: @time })
  }
}
