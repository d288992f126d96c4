// Helpers that do to a world what a person does, with the same calls as the page.
import shading { Vec2, vec2 }
import ../country/brush { Brush, Effect }
import ./orders { Order }
import ./world { World }

// The brush reaches no peg from here.
pub const off_the_map = vec2(-20, -20)

pub fn finish(edit scene: World) {
  while scene.is_busy() { scene.step(0.1) }
}

// There's a frame for each place on the path.
pub fn stroke(edit scene: World, effect: Effect, path: [Vec2], frame: F32 = 0.05) {
  scene.begin_stroke()
  for at in path {
    scene.dab(Brush { at, effect }, frame)
    scene.step(frame)
  }

  scene.end_stroke()
}

// A test draws the kinds that it's about, by a type with a `where`.
pub type Deed =
  | farm(u8, u8)
  | corner_farm(is_north: Bool)
  | grant
  | press(Effect, u8, u8)
  | drag(Effect, u8, u8)
  | miss
  | undo
  | go_back_and_undo
  | compare(Order, seed: u8)
  | move(from: u8, to: u8)
  | stop_comparing
  | wait(frames: u8)
  | settle

// Deeds are done on an island of so many pegs, and a wait is in frames of so many seconds.
pub data Setting { width: u8, depth: u8, frame: F32 = 0.01 }

fn Setting.spot(self, x: u8, y: u8) -> Vec2 { vec2(F32(x % @width), F32(y % @depth)) }

// This is a peg in from one of the two eastern corners.
fn Setting.corner(self, is_north: Bool) -> Vec2 {
  @spot(@width - 2, if is_north { 1 } else { @depth - 2 })
}

// A farm that's refused changes nothing.
pub fn Setting.play(self, edit scene: World, deed: Deed) {
  count = scene.map.county.farms.size
  match deed {
    :farm(x, y) => scene.place_farm(@spot(x, y)) catch _ { return }
    :corner_farm(is_north) => scene.place_farm(@corner(is_north)) catch _ { return }
    :grant => scene.grant()
    :press(effect, x, y) => stroke(edit scene, effect, [@spot(x, y)], frame: 0.1)
    :drag(effect, x, y) => stroke(edit scene, effect, [@spot(x, y), @spot(y, x)])
    :miss => stroke(edit scene, :lower, [off_the_map])
    :undo => scene.undo()
    :go_back_and_undo => {
      scene.stop_comparing()
      scene.undo()
    }
    :compare(order, seed) => scene.compare(order, seed)
    :move(from, to) => scene.move_their_farm(Int(from) % count, Int(to) % count)
    :stop_comparing => scene.stop_comparing()
    :wait(frames) => for _ in 0..frames { scene.step(@frame) }
    :settle => finish(edit scene)
  }
}
