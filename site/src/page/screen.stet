// The GPU, and the canvas that it draws on.
import browser
import gpu
import extra/gestures { Motion }
import ../draw/backdrop { Backdrop }
import ../draw/picture { draw_map }
import ../world/world { World }
import ./viewport { Viewport }

pub var has_gpu: Bool? = none
pub var shown = Viewport {}
var canvas: HTMLCanvasElement? = none
var kept: Backdrop? = none

// A browser may take its GPU away, as after a long sleep, and then have none for a while.
task find_gpu {
  loop {
    @has_gpu = await gpu.start()
    if @has_gpu == true {
      await gpu.lost()
      (@has_gpu, @kept) = (none, none)
    }

    await sleep(2s)
  }
}

pub fn attach(element: HTMLCanvasElement) { @canvas = element }

pub fn follow(motion: Motion) { @shown.follow(motion) }

pub fn zoom_by(scale: F64) {
  follow(Motion { x: @shown.width / 2.0, y: @shown.height / 2.0, scale })
}

pub fn draw(scene: World) {
  element = @canvas else return
  (@shown.width, @shown.height) =
    (F64(max(element.client_width, 1)), F64(max(element.client_height, 1)))
  if @has_gpu != true { return }

  var scenery = @kept.take() else Backdrop(scene.map.county.roads.land)
  draw_map(element, scene.map, @shown.camera(), edit scenery)
  @kept = scenery
}
