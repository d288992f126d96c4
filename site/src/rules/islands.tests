// Small countries for tests. Each is an island, so that a survey soon runs out of land.
import ./grid { Peg }
import ./land { Land }

pub const town = Peg { x: 1, y: 1 }

pub fn island(width: Int, depth: Int, height_at: fn(Peg) -> Int) -> Land {
  Land.shaped_by(peg => if peg.x < width and peg.y < depth { height_at(peg) } else { -200 })
}
