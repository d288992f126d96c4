// The page.
import browser
import ./country/mountains { new_country }
import ./page/screen

task play {
  country = new_country(1)
  loop {
    _ = await Window.next_frame()
    screen.draw(country.land)
  }
}

view Page() {
  <main>
    <canvas role="img" aria-label="A relief map" on.mount={screen.attach(element)}></canvas>
    if screen.has_gpu == false { <p>"This page needs WebGPU."</p> }
  </main>
}
