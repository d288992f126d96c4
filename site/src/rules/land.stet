// The height of the ground at every peg.
import ./grid { Peg, columns, peg_count, rows }

// Heights are in decimeters above the lake, so any ground below zero is under water.
pub const lowest = -200
pub const highest = 5000
pub type Height = Int where lowest <= it <= highest

pub type Land { pub readonly heights: List<Height> } where heights.size == peg_count

pub fn Land.shaped_by(height_at: fn(Peg) -> Int) -> Land {
  heights =
    List<Height>.filled_by(peg_count, k => height_at(Peg.numbered(k)).clamp(lowest, highest))
  Land { heights }
}

pub fn Land.height(self, peg: Peg) -> Height { @heights[peg.index()] }

pub fn Land.is_dry(self, peg: Peg) -> Bool { @height(peg) >= 0 }

// The square of the ground's steepness, where that's in percent.
pub fn Land.squared_slope(self, peg: Peg) -> Int {
  across = @height(Peg { ..peg, x: min(peg.x + 1, columns - 1) })
    - @height(Peg { ..peg, x: max(peg.x - 1, 0) })
  down = @height(Peg { ..peg, y: min(peg.y + 1, rows - 1) })
    - @height(Peg { ..peg, y: max(peg.y - 1, 0) })

  // Each of those is over 400 decimeters.
  (across * across + down * down) / 16
}

pub fn Land.set_height(edit self, peg: Peg, height: Height) {
  claim @height(peg) == height
  claim every other: Peg { other == peg or @height(other) == (old self).height(other) }

  @heights[peg.index()] = height
}
