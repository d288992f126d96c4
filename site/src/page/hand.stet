// What the pointer and the keys do to the map.
import shading { Vec2, vec2 }
import extra/gestures { Pointers }
import widgets/shortcuts
import ../country/brush { Brush, Effect }
import ../world/places { map_size }
import ./clicks
import ./screen
import ./session { Command }

pub table Tool | label: Str | effect: Effect? | hint: Str {
  farm         | "Farm"     | none            | "Tap the map to place a farm. Scroll to zoom."
  raise        | "Raise"    | :raise          | "Hold or drag to raise a mountain. Roads stay put."
  lower        | "Lower"    | :lower          | "Hold or drag to dig a valley or a lake."
  smooth       | "Smooth"   | :smooth         | "Hold or drag to wear crags down."
}

pub var tool = Tool.farm

// The place that the tool is over.
pub var aim: Vec2? = none
var is_held_by_key = false
var is_held_by_pointer = false
var pointers = Pointers()

// The latest press wasn't meant for the tool, though it may still pan or zoom.
var is_stray = false

pub fn choose(chosen: Tool) {
  let_go()
  @tool = chosen
}

// A stroke lasts while anything holds the brush, whether or not it's over the map.
pub live is_sculpting = @tool.effect is not none and (@is_held_by_key or @is_held_by_pointer)

fn hold(by_key: Bool, by_pointer: Bool) {
  if not by_pointer { accept_touch() }
  was_sculpting = @is_sculpting
  (@is_held_by_key, @is_held_by_pointer) = (by_key, by_pointer)
  if @is_sculpting and not was_sculpting { session.send(:begin_stroke) }
  if was_sculpting and not @is_sculpting { session.send(:end_stroke) }
}

fn hold_by_key(is_held: Bool) { hold(is_held, @is_held_by_pointer) }

fn hold_by_pointer(is_held: Bool) { hold(@is_held_by_key, is_held) }

pub fn let_go() { hold(false, false) }

// Call this at each frame. The page has heard of all that was done until `last_frame`, but may not
// yet have heard of a finger that has landed since.
pub fn use_brush(seconds: F32, last_frame: F64) {
  if @undecided is some(touch) and last_frame - touch.landed > pinch_gap { accept_touch() }
  dab(seconds)
}

fn dab(seconds: F32) {
  held = held_brush() else return
  if edit @undecided is some(touch) {
    touch.dabs.push((held, seconds))
  } else {
    session.send(:dab(held, seconds))
  }
}

fn held_brush() -> Brush? {
  if @is_sculpting { Brush { at: try @aim, effect: try @tool.effect } } else { none }
}

pub live can_undo = session.has_a_stroke_to_undo and not @is_sculpting

// ## The pointer

pub fn press(event: PointerEvent) {
  if event.button != 0 { return }
  @pointers.press(event)
  @aim = screen.shown.place_under(event.x, event.y)
  @is_stray = clicks.is_part_of_one(event)
  land_finger(event)

  // A second finger ends the stroke, however late it comes.
  hold_by_pointer(@pointers.count() == 1 and not @is_stray)
  if event.touch and @is_held_by_pointer { @undecided = Touch { landed: event.time_stamp } }
}

pub fn move(event: PointerEvent) {
  drags_the_brush = @is_sculpting and @is_held_by_pointer
  if @pointers.move(event) is some(motion) and not drags_the_brush { screen.follow(motion) }
  @aim = screen.shown.place_under(event.x, event.y)
}

pub fn lift(event: PointerEvent) {
  hold_by_pointer(false)
  if @pointers.lift(event) and not @is_stray { tap() }
}

pub fn cancel(event: PointerEvent) {
  @pointers.cancel(event)
  leave()
}

pub fn leave() {
  hold_by_pointer(false)
  @aim = none
}

pub fn turn_wheel(event: PointerEvent) { screen.follow(gestures.wheel(event, always_zooms: true)) }

fn tap() {
  if @tool == :farm and @aim is some(place) { session.send(:place_farm(place)) }
}

// ## Fingers

// Two fingers that land within this many milliseconds are a pinch.
const pinch_gap = 250.0

// A touch sculpts for at least this many seconds, even if it comes and goes between two frames.
const briefest_touch = 1.0 / 60.0

data Finger { id: Int, landed: F64 }
data Touch { landed: F64, dabs: List<(Brush, F32)> = [] }

var last_finger: Finger? = none

// A touch that may yet become a pinch. Its dabs are held back, so that a pinch has nothing to undo.
var undecided: Touch? = none

// These two hear of fingers anywhere on the page, since one of a pinch's may miss the map.
pub fn land_finger(event: PointerEvent) {
  if not event.touch { return }
  other = replace(edit @last_finger, Finger { id: event.id, landed: event.time_stamp }) else return
  if other.id != event.id and event.time_stamp - other.landed <= pinch_gap {
    (@is_stray, @undecided) = (true, none)
    hold_by_pointer(false)
  }
}

pub fn lift_finger(event: PointerEvent) {
  if @last_finger?.id == event.id { @last_finger = none }
}

fn accept_touch() {
  touch = @undecided.take() else return
  for (held, seconds) in touch.dabs { session.send(:dab(held, seconds)) }
  so_far = touch.dabs.sum(((_, seconds)) => seconds)
  if so_far < briefest_touch { dab(briefest_touch - so_far) }
}

// ## The keys

var listener = shortcuts.Listener()

// These work wherever the focus is, and even before a frame has shown the stroke.
pub fn press_shortcut(event: KeyEvent) {
  undo = shortcuts.Command { id: Command.undo, label: "Undo", keys: "mod+z" }
  if not @is_sculpting and @listener.press(event, [undo]) is some(command) { session.send(command) }
}

pub fn press_key(event: KeyEvent) {
  pegs: F32 = if event.shift { 1 } else { 2 }
  match event.key {
    "ArrowLeft" => nudge(vec2(-pegs, 0))
    "ArrowRight" => nudge(vec2(pegs, 0))
    "ArrowUp" => nudge(vec2(0, -pegs))
    "ArrowDown" => nudge(vec2(0, pegs))
    "Enter" => if not event.repeat {
      hold_by_key(true)
      tap()
    }
    else => return
  }

  if @aim is some(place) { screen.bring_into_view(place) }
  event.prevent_default()
}

pub fn lift_key(event: KeyEvent) {
  if event.key == "Enter" { hold_by_key(false) }
}

fn nudge(offset: Vec2) {
  seen = screen.shown.camera()
  @aim = ((@aim else (seen.top_left + seen.size / 2)) + offset).max(Vec2.zero()).min(map_size)
}
