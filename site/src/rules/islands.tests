// Small countries for tests. Each is an island, so that a survey soon runs out of land.
import ./county { County }
import ./grid { Peg }
import ./land { Land }

pub const town = Peg { x: 1, y: 1 }

pub fn island(width: Int, depth: Int, height_at: fn(Peg) -> Int) -> Land {
  Land.shaped_by(peg => if peg.x < width and peg.y < depth { height_at(peg) } else { -200 })
}

pub fn answer_every_farm(edit shire: County) {
  while shire.next_farm() is not none { _ = shire.work(500, 100_000) }
}
