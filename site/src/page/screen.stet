// The GPU, and the canvases that it draws on.
import browser
import gpu
import graphics
import shading { Vec2 }
import extra/gestures { Motion }
import ../draw/backdrop { Backdrop }
import ../draw/picture { draw_map }
import ../world/world { World }
import ./viewport { Viewport }

pub table Side | title: Str {
  ours         | "Your order"
  theirs       | "The other order"
}

pub var has_gpu: Bool? = none
pub var shown = Viewport {}
var canvases = Map<Side, HTMLCanvasElement>()
var backdrop: Backdrop? = none

// A browser may take its GPU away, as after a long sleep, and then have none for a while.
task find_gpu {
  loop {
    @has_gpu = await gpu.start()
    if @has_gpu == true {
      await gpu.lost()
      (@has_gpu, @backdrop) = (none, none)
    }

    await sleep(2s)
  }
}

pub fn attach(side: Side, element: HTMLCanvasElement) { @canvases[side] = element }

pub fn follow(motion: Motion) { @shown.follow(motion) }

pub fn bring_into_view(place: Vec2) { @shown.bring_into_view(place) }

pub fn zoom_by(scale: F64) {
  follow(Motion { x: @shown.width / 2.0, y: @shown.height / 2.0, scale })
}

// Both canvases are the same size and show the same ground, so they share a backdrop.
pub fn draw(scene: World) {
  element = @canvases.get(:ours) else return
  (@shown.width, @shown.height) =
    (F64(max(element.client_width, 1)), F64(max(element.client_height, 1)))
  if @has_gpu != true { return }

  graphics.resize_to_display(element)
  var scenery = @backdrop.take() else Backdrop(scene.map.county.roads.land)
  draw_map(element, scene.map, @shown.camera(), edit scenery)
  if scene.theirs is some(other) and @canvases.get(:theirs) is some(second) {
    if second.width != element.width { second.width = element.width }
    if second.height != element.height { second.height = element.height }
    draw_map(second, other, @shown.camera(), edit scenery)
  }

  @backdrop = scenery
}
