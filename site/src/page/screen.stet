// The GPU, and the canvas that it draws on.
import browser
import gpu
import ../draw/backdrop { Backdrop }
import ../draw/picture { draw_map }
import ../world/world { World }
import ./viewport { Viewport }

pub var has_gpu: Bool? = none
pub var shown = Viewport {}
var canvas: HTMLCanvasElement? = none
var kept: Backdrop? = none

// A browser may take its GPU away, as after a long sleep, and then have none for a while.
task find_gpu {
  loop {
    @has_gpu = await gpu.start()
    if @has_gpu == true {
      await gpu.lost()
      (@has_gpu, @kept) = (none, none)
    }

    await sleep(2s)
  }
}

pub fn attach(element: HTMLCanvasElement) { @canvas = element }

pub fn draw(scene: World) {
  element = @canvas else return
  if @has_gpu != true { return }
  @shown = Viewport {
    ..@shown,
    width: F64(element.client_width),
    height: F64(element.client_height),
  }

  var scenery = @kept.take() else Backdrop(scene.map.county.roads.land)
  draw_map(element, scene.map, @shown.camera(), edit scenery)
  @kept = scenery
}
