// The height of the ground at every peg.
import json { Json }
import ./grid { Peg, columns, peg_count, rows }

// Heights are in decimeters above the lake, so any ground below zero is under water.
pub const lowest = -200
pub const highest = 5000
pub type Height = Int where lowest <= it <= highest

pub type Land { pub readonly heights: List<Height> } where heights.size == peg_count
pub Land is Json

pub fn Land.shaped_by(height_at: fn(Peg) -> Int) -> Land {
  heights =
    List<Height>.filled_by(peg_count, k => height_at(Peg.numbered(k)).clamp(lowest, highest))
  Land { heights }
}

pub fn Land.height(self, peg: Peg) -> Height { @heights[peg.index()] }

pub fn Land.is_dry(self, peg: Peg) -> Bool { @height(peg) >= 0 }

// The square of the ground's steepness, where that's in percent. At the map's edge, it's measured
// one peg in.
pub fn Land.squared_slope(self, peg: Peg) -> Int {
  (x, y) = (peg.x.clamp(1, columns - 2), peg.y.clamp(1, rows - 2))
  across = @height(Peg { x: x + 1, y }) - @height(Peg { x: x - 1, y })
  down = @height(Peg { x, y: y + 1 }) - @height(Peg { x, y: y - 1 })

  // Each of those is over 400 decimeters.
  (across * across + down * down) / 16
}

pub fn Land.set_height(edit self, peg: Peg, height: Height) {
  claim @height(peg) == height
  claim every other: Peg { other == peg or @height(other) == (old self).height(other) }

  @heights[peg.index()] = height
}

pub proof fn is_known_by_its_heights(one: Land, other: Land) {
  require every peg: Peg { one.height(peg) == other.height(peg) }
  claim one == other

  prove every k in 0..peg_count { one.heights[k] == other.heights[k] } by {
    prove one.height(Peg.numbered(k)) == other.height(Peg.numbered(k))
  }
}
