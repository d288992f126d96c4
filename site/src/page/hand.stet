// What the pointer does to the map.
import extra/gestures { Pointers }
import ./screen
import ./session

var pointers = Pointers()

pub fn press(event: PointerEvent) {
  if event.button == 0 { @pointers.press(event) }
}

pub fn move(event: PointerEvent) {
  if @pointers.move(event) is some(motion) { screen.follow(motion) }
}

pub fn lift(event: PointerEvent) {
  if @pointers.lift(event) {
    session.send(:place_farm(screen.shown.place_under(event.x, event.y)))
  }
}

pub fn cancel(event: PointerEvent) { @pointers.cancel(event) }

pub fn turn_wheel(event: PointerEvent) { screen.follow(gestures.wheel(event, always_zooms: true)) }
