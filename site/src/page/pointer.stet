// What the mouse and fingers do to the map: they use the tool, or else they pan and zoom.
import extra/gestures { Pointers }
import ../country/brush { Brush }
import ./clicks
import ./hand
import ./pinches
import ./screen
import ./session

// A touch sculpts for at least this many seconds, even if it comes and goes between two frames.
const briefest_touch = 1.0 / 60.0

// A touch that may yet become a pinch. Its dabs are held back, so that a pinch has nothing to undo.
data Touch { landed: F64, dabs: List<(Brush, F32)> = [] }

// Whether the latest press was meant for the tool. A stray one may still pan or zoom.
type Intent = meant | undecided(Touch) | stray

var intent = Intent.meant
var pointers = Pointers()

// ## Events on a map

pub fn press(event: PointerEvent) {
  if event.button != 0 { return }
  @pointers.press(event)
  aim_under(event)

  // The page hears of this press next, and `press_anywhere` deals with a pinch.
  if pinches.is_made_by(event) { return }
  accept_touch()
  @intent = if clicks.is_part_of_one(event) { :stray } else { :meant }

  // A second finger ends the stroke, however late it comes.
  if @intent is :stray or @pointers.count() != 1 { return hand.release(:by_pointer) }
  hand.grip(:by_pointer)
  if event.touch { @intent = :undecided(Touch { landed: event.time_stamp }) }
}

pub fn move(event: PointerEvent) {
  if @pointers.move(event) is some(motion) and not hand.is_sculpting_by_pointer {
    screen.follow(motion)
  }

  aim_under(event)
}

pub fn lift(event: PointerEvent) {
  end_press()
  if @pointers.lift(event) and @intent is :meant { hand.tap() }
}

pub fn cancel(event: PointerEvent) {
  @pointers.cancel(event)
  leave()
}

pub fn leave() {
  end_press()
  hand.aim_at(none)
}

pub fn turn_wheel(event: PointerEvent) { screen.follow(gestures.wheel(event, always_zooms: true)) }

fn aim_under(event: PointerEvent) { hand.aim_at(screen.shown.place_under(event.x, event.y)) }

// A touch that ends before a second finger comes wasn't a pinch, so its dabs are part of the
// stroke.
pub fn end_press() {
  accept_touch()
  hand.release(:by_pointer)
}

// ## Telling a touch from a pinch

// This hears every press on the page, on a map or off it. A pinch drops the first finger's dabs.
pub fn press_anywhere(event: PointerEvent) {
  if pinches.is_made_by(event) {
    @intent = :stray
    hand.release(:by_pointer)
  }

  pinches.note_press(event)
}

// Call this at each frame, whatever grips the brush. The page has heard of all that was done until
// `last_frame`, but may not yet have heard of a finger that has landed since.
pub fn use_brush(seconds: F32, last_frame: F64) {
  if @intent is :undecided(touch) and last_frame - touch.landed > pinches.longest_gap {
    accept_touch()
  }

  dab(seconds)
}

fn dab(seconds: F32) {
  held = hand.held_brush() else return
  if edit @intent is :undecided(touch) {
    touch.dabs.push((held, seconds))
  } else {
    session.send(:dab(held, seconds))
  }
}

// Takes an undecided touch to be meant for the tool, and sends the dabs that were held back.
fn accept_touch() {
  :undecided(touch) = @intent else return
  @intent = :meant
  for (held, seconds) in touch.dabs { session.send(:dab(held, seconds)) }
  so_far = touch.dabs.sum(((_, seconds)) => seconds)
  if so_far < briefest_touch { dab(briefest_touch - so_far) }
}
