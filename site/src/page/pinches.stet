// Tells a pinch from a touch by one finger. It has to hear of fingers anywhere on the page, since
// one of a pinch's may miss the map.

// Two fingers that land within this many milliseconds are a pinch.
pub const longest_gap = 250.0

data Finger { id: Int, landed: F64 }

// The latest finger to land, until it lifts.
var last_finger: Finger? = none

// Ask this before the press is noted.
pub fn is_made_by(press: PointerEvent) -> Bool {
  press.touch
    and @last_finger is some(other)
    and other.id != press.id
    and press.time_stamp - other.landed <= longest_gap
}

pub fn note_press(event: PointerEvent) {
  if event.touch {
    @last_finger = Finger { id: event.id, landed: event.time_stamp }
  }
}

pub fn note_lift(event: PointerEvent) {
  if @last_finger?.id == event.id { @last_finger = none }
}
