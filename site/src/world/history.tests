import shading { Vec2, vec2 }
import ../country/brush { Brush, Effect }
import ../rules/county { County }
import ../rules/footprint { pegs_under }
import ../rules/grid { Peg }
import ../rules/islands { island, town }
import ./saved_map { SavedMap }
import ./sheet { Sheet }
import ./world { World, first_budget }

// The brush reaches no peg from here.
const off_the_map = vec2(-20, -20)

fn plain(width: Int, depth: Int) -> World {
  World.restored(0, Sheet(County(island(width, depth, _ => 50), town, first_budget)))
}

fn land_of(scene: World) -> Land { scene.map.county.roads.land }

fn stroke(edit scene: World, effect: Effect, path: [Vec2]) {
  scene.begin_stroke()
  for at in path { scene.dab(Brush { at, effect }, 0.05) }
  scene.end_stroke()
}

fn finish(edit scene: World) {
  while scene.is_busy() { scene.step(0.1) }
}

test "the last 20 strokes are undone, latest first, and a press that changed nothing isn't one" {
  var scene = plain(20, 20), lands = List<Land>()
  for k in 0..23 {
    lands.push(land_of(scene))
    stroke(edit scene, :raise, [vec2(10, 10), vec2(F32(k), 12)])
    stroke(edit scene, :raise, [off_the_map])
  }

  for k in reverse 3..23 {
    expect scene.can_undo()
    scene.undo()
    expect land_of(scene) == lands[k]
  }

  expect not scene.can_undo()
  scene.undo()
  expect land_of(scene) == lands[3]
}

test "smoothing a plain leaves nothing to undo" {
  var scene = plain(60, 60)
  stroke(edit scene, :smooth, [vec2(30, 30), vec2(31, 30)])
  expect not scene.can_undo()
}

test "a road that was bought since keeps its ground, and the rest of the hill goes" {
  var scene = plain(24, 12)
  stroke(edit scene, :raise, [vec2(14, 6), vec2(14, 6)])
  hill = land_of(scene)
  scene.place_farm(vec2(14, 6))
  finish(edit scene)
  bought = copy scene.map.county
  scene.undo()

  (under, level) = (bought.roads.pieces.flat_map(pegs_under), land_of(plain(24, 12)))
  expect land_of(scene)
    == Land.shaped_by(peg => if under.has(peg) { hill.height(peg) } else { level.height(peg) })
  expect land_of(scene).height(Peg { x: 14, y: 6 }) > 80 and land_of(scene) != hill
  expect scene.map.county.farms == bought.farms and scene.map.county.spent == bought.spent
}

test "a farm that's left in the water has no route, and its map still opens" {
  var scene = plain(8, 8)
  stroke(edit scene, :raise, List.filled(20, vec2(30, 30)))
  scene.place_farm(vec2(30, 30))
  scene.undo()
  finish(edit scene)
  expect not land_of(scene).is_dry(Peg { x: 30, y: 30 })
  expect scene.map.county.farms.map(farm => farm.answer) == [:cut_off]
  expect SavedMap.of(scene, false).open() succeeds
}

type Deed = sculpt(Effect, u8, u8) | miss | farm(u8, u8) | grant | compare | stop_comparing | undo

fn spot(x: u8, y: u8) -> Vec2 { vec2(F32(x % 12), F32(y % 8)) }

// The model lists the pegs that each stroke moved, with the heights that they had.
test "whatever came between, an undo puts back just the pegs that its stroke moved, but for roads'" (
  deeds: [Deed; 10],
) {
  set_time_limit(240s)
  var scene = plain(12, 8), moved = List<List<(Peg, Int)>>()
  for deed in deeds[..] + [Deed.stop_comparing, :undo, :undo] {
    before = copy scene.map.county
    match deed {
      :sculpt(effect, x, y) => {
        stroke(edit scene, effect, [spot(x, y), spot(y, x)])
        var pegs = List<(Peg, Int)>()
        for k, height in before.roads.land.heights {
          if scene.map.county.roads.land.heights[k] != height {
            pegs.push((Peg.numbered(k), height))
          }
        }

        if not pegs.is_empty() { moved.push(pegs) }
      }
      :miss => stroke(edit scene, :lower, [off_the_map])
      :farm(x, y) => scene.place_farm(spot(x, y)) catch _ { continue }
      :grant => scene.grant()
      :compare => scene.compare(:reversed, 0)
      :stop_comparing => scene.stop_comparing()
      :undo => {
        var expected = copy before.roads.land
        under = before.roads.pieces.flat_map(pegs_under)
        if scene.rival is none and moved.pop() is some(pegs) {
          for (peg, height) in pegs {
            if not under.has(peg) { expected.set_height(peg, height) }
          }
        }

        scene.undo()
        expect land_of(scene) == expected
        expect SavedMap.of(scene, false).open().map.county.roads == scene.map.county.roads
      }
    }

    finish(edit scene)
    expect scene.can_undo() == (scene.rival is none and not moved.is_empty())
  }
}
