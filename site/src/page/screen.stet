// The GPU, and the canvas that it draws on.
import browser
import gpu
import graphics { Frame }
import ../draw/backdrop { Backdrop }
import ../draw/relief { paper }
import ../rules/land { Land }
import ./viewport { Viewport }

pub var has_gpu: Bool? = none
pub var shown = Viewport {}
var canvas: HTMLCanvasElement? = none
var kept: Backdrop? = none

// A browser may take its GPU away, as after a long sleep, and then have none for a while.
task find_gpu {
  loop {
    @has_gpu = await gpu.start()
    if @has_gpu == true {
      await gpu.lost()
      (@has_gpu, @kept) = (none, none)
    }

    await sleep(2s)
  }
}

pub fn attach(element: HTMLCanvasElement) { @canvas = element }

pub fn draw(country: Land) {
  element = @canvas else return
  if @has_gpu != true { return }
  @shown = Viewport {
    ..@shown,
    width: F64(element.client_width),
    height: F64(element.client_height),
  }

  graphics.resize_to_display(element)
  frame = Frame(element)
  var scenery = @kept.take() else Backdrop(country)
  scenery.refresh(country, @shown.camera(), frame.width, frame.height)
  picture = scenery.picture
  frame.render_to_screen(
    paper,
    (edit pass) => pass.fill(pixel => picture.load(pixel.column(), pixel.row()).rgb()),
  )
  @kept = scenery
}
