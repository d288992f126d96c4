// A station is where one piece of road ends and the next begins.
import ./grid { Heading, Peg, heading_count, peg_count }
import ./land { Land }

// A road can lie on the ground, in a cutting below it or on a bank above it.
pub const top_level = 3
pub const level_count = 2 * top_level + 1
pub const decimeters_per_level = 25
pub type Level = Int where -top_level <= it <= top_level

// `heading` is the way that a cart from the town is facing as it arrives.
pub data Station { peg: Peg, heading: Heading, level: Level }

pub const station_count = peg_count * heading_count * level_count
pub type StationIndex = Int where 0 <= it < station_count

pub fn Station.index(self) -> StationIndex {
  claim Station.numbered(result) == self

  (@peg.index() * heading_count + @heading) * level_count + @level + top_level
}

pub fn Station.numbered(index: StationIndex) -> Station {
  Station {
    peg: Peg.numbered(index / level_count / heading_count),
    heading: index / level_count % heading_count,
    level: index % level_count - top_level,
  }
}

// The height of the road's surface, in decimeters.
pub fn Station.height(self, land: Land) -> Int { land.height(@peg) + @level * decimeters_per_level }

// A cart can only be loaded where the road is level with the ground.
pub fn Station.is_stop_at(self, peg: Peg) -> Bool { @peg == peg and @level == 0 }

pub fn stops_at(peg: Peg) -> List<Station> {
  claim every station: Station { result.has(station) == station.is_stop_at(peg) }

  List.filled_by(heading_count, heading => Station { peg, heading, level: 0 })
}
