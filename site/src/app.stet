// The page.
import browser
import shading { Vec2 }
import ./page/screen
import ./world/world { World }

var taps: List<Vec2> = []

task play {
  var scene = World(1), last_frame = await Window.next_frame()
  loop {
    now = await Window.next_frame()
    for place in replace(edit @taps, []) {
      scene.place_farm(place) catch _ {}
    }

    // A hidden tab gets no frames, so the gap is limited.
    scene.step(F32(min(now - last_frame, 100.0) / 1000.0))
    last_frame = now
    screen.draw(scene)
  }
}

view Page() {
  <main>
    <div class="map">
      <canvas
        role="img"
        aria-label="A relief map"
        on.mount={screen.attach(element)}
        on.pointerup={@taps.push(screen.shown.place_under(event.x, event.y))}
      ></canvas>
    </div>
    if screen.has_gpu == false { <p>"This page needs WebGPU."</p> }
  </main>
}
