import shading { vec2 }
import ../country/brush { Brush }
import ../rules/county { County }
import ../rules/footprint { pegs_under }
import ../rules/grid { Peg }
import ../rules/islands { island, town }
import ./deeds { Deed, Setting, finish, off_the_map, stroke }
import ./saved_map { SavedMap }
import ./sheet { Sheet }
import ./world { World, first_budget }

fn plain(width: Int, depth: Int) -> World {
  World.restored(0, Sheet(County(island(width, depth, _ => 50), town, first_budget)))
}

fn land_of(scene: World) -> Land { scene.map.county.roads.land }

test "the last 20 strokes are undone, latest first, and a press that changed nothing isn't one" {
  var scene = plain(20, 20), lands = List<Land>()
  for k in 0..23 {
    lands.push(land_of(scene))
    stroke(edit scene, :raise, [vec2(10, 10), vec2(F32(k), 12)])
    stroke(edit scene, :raise, [off_the_map])
  }

  for k in reverse 3..23 {
    expect scene.can_undo()
    scene.undo()
    expect land_of(scene) == lands[k]
  }

  expect not scene.can_undo()
  scene.undo()
  expect land_of(scene) == lands[3]
}

test "a stroke can't be undone until it ends, and nor can the one before it" {
  var scene = plain(20, 20)
  stroke(edit scene, :raise, [vec2(10, 10)])
  one_hill = land_of(scene)
  scene.begin_stroke()
  scene.dab(Brush { at: vec2(15, 10), effect: :raise }, 0.05)
  two_hills = land_of(scene)
  scene.undo()
  expect land_of(scene) == two_hills and two_hills != one_hill and not scene.can_undo()

  scene.end_stroke()
  scene.undo()
  expect land_of(scene) == one_hill
}

test "smoothing a plain leaves nothing to undo" {
  var scene = plain(60, 60)
  stroke(edit scene, :smooth, [vec2(30, 30), vec2(31, 30)])
  expect not scene.can_undo()
}

test "a road that was bought since keeps its ground, and the rest of the hill goes" {
  var scene = plain(24, 12)
  stroke(edit scene, :raise, [vec2(14, 6), vec2(14, 6)])
  hill = land_of(scene)
  scene.place_farm(vec2(14, 6))
  finish(edit scene)
  bought = copy scene.map.county
  scene.undo()

  (under, level) = (bought.roads.pieces.flat_map(pegs_under), land_of(plain(24, 12)))
  expect land_of(scene)
    == Land.shaped_by(peg => if under.has(peg) { hill.height(peg) } else { level.height(peg) })
  expect land_of(scene).height(Peg { x: 14, y: 6 }) > 80 and land_of(scene) != hill
  expect scene.map.county.farms == bought.farms and scene.map.county.spent == bought.spent
}

test "a farm that's left in the water has no route, and its map still opens" {
  var scene = plain(8, 8)
  stroke(edit scene, :raise, List.filled(20, vec2(30, 30)))
  scene.place_farm(vec2(30, 30))
  scene.undo()
  finish(edit scene)
  expect not land_of(scene).is_dry(Peg { x: 30, y: 30 })
  expect scene.map.county.farms.map(farm => farm.answer) == [:cut_off]
  expect SavedMap.of(scene, false).open() succeeds
}

// The world settles after each of these, so there's no need to wait.
type UntimedDeed = Deed
  where it is :drag(_, _, _)
    | :miss
    | :farm(_, _)
    | :grant
    | :compare(_, _)
    | :stop_comparing
    | :undo

// The model lists the pegs that each stroke moved, with the heights that they had.
test "whatever came between, an undo puts back just the pegs that its stroke moved, but for roads'" (
  history: [UntimedDeed; 10],
) {
  set_time_limit(240s)
  var scene = plain(12, 8), moved = List<List<(Peg, Int)>>()
  for deed in history[..] + [Deed.stop_comparing, :undo, :undo] {
    (before, was_comparing) = (copy scene.map.county, scene.theirs is not none)
    Setting { width: 12, depth: 8 }.play(edit scene, deed)
    if deed is :drag(_, _, _) {
      var pegs = List<(Peg, Int)>()
      for k, height in before.roads.land.heights {
        if scene.map.county.roads.land.heights[k] != height { pegs.push((Peg.numbered(k), height)) }
      }

      if not pegs.is_empty() { moved.push(pegs) }
    }

    if deed is :undo {
      var expected = copy before.roads.land
      under = before.roads.pieces.flat_map(pegs_under)
      if not was_comparing and moved.pop() is some(pegs) {
        for (peg, height) in pegs {
          if not under.has(peg) { expected.set_height(peg, height) }
        }
      }

      expect land_of(scene) == expected
      expect SavedMap.of(scene, false).open().map.county.roads == scene.map.county.roads
    }

    finish(edit scene)
    expect scene.can_undo() == (scene.theirs is none and not moved.is_empty())
  }
}
