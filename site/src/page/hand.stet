// What the pointer and the keys do to the map.
import shading { Vec2, vec2 }
import extra/gestures { Pointers }
import widgets/shortcuts
import ../country/brush { Brush, Effect }
import ../world/places { map_size }
import ./clicks
import ./screen
import ./session

pub table Tool | label: Str | effect: Effect? | hint: Str {
  farm         | "Farm"     | none            | "Tap the map to place a farm. Scroll to zoom."
  raise        | "Raise"    | :raise          | "Hold or drag to raise a mountain. Roads stay put."
  lower        | "Lower"    | :lower          | "Hold or drag to dig a valley or a lake."
  smooth       | "Smooth"   | :smooth         | "Hold or drag to wear crags down."
}

pub var tool = Tool.farm

// The place that the tool is over.
pub var aim: Vec2? = none
var is_held = false
var pointers = Pointers()

// The latest press wasn't meant for the tool, though it may still pan or zoom.
var is_stray = false

pub fn choose(chosen: Tool) { @tool = chosen }

pub fn held_brush() -> Brush? {
  if @is_held { Brush { at: try @aim, effect: try @tool.effect } } else { none }
}

pub live can_undo = session.can_undo and held_brush() is none

// ## The pointer

pub fn press(event: PointerEvent) {
  if event.button != 0 { return }
  @pointers.press(event)
  @aim = screen.shown.place_under(event.x, event.y)
  @is_stray = clicks.is_part_of_one(event)
  if not @is_held { session.send(:begin_stroke) }

  // A second finger makes it a pinch.
  @is_held = @pointers.count() == 1 and not @is_stray
}

pub fn move(event: PointerEvent) {
  if @pointers.move(event) is some(motion) and held_brush() is none { screen.follow(motion) }
  @aim = screen.shown.place_under(event.x, event.y)
}

pub fn lift(event: PointerEvent) {
  @is_held = false
  if @pointers.lift(event) and not @is_stray { tap() }
}

pub fn cancel(event: PointerEvent) {
  @pointers.cancel(event)
  leave()
}

pub fn leave() { (@aim, @is_held) = (none, false) }

pub fn turn_wheel(event: PointerEvent) { screen.follow(gestures.wheel(event, always_zooms: true)) }

fn tap() {
  if @tool == :farm and @aim is some(place) { session.send(:place_farm(place)) }
}

// ## The keys

var listener = shortcuts.Listener()

// These work wherever the focus is.
pub fn press_shortcut(event: KeyEvent) {
  undo = shortcuts.Command { id: session.Command.undo, label: "Undo", keys: "mod+z" }
  if @can_undo and @listener.press(event, [undo]) is some(command) { session.send(command) }
}

pub fn press_key(event: KeyEvent) {
  pegs: F32 = if event.shift { 1 } else { 2 }
  match event.key {
    "ArrowLeft" => nudge(vec2(-pegs, 0))
    "ArrowRight" => nudge(vec2(pegs, 0))
    "ArrowUp" => nudge(vec2(0, -pegs))
    "ArrowDown" => nudge(vec2(0, pegs))
    "Enter" => if not replace(edit @is_held, true) {
      // The pointer may have left the map and come back, while the key stayed down.
      if not event.repeat { session.send(:begin_stroke) }
      tap()
    }
    else => return
  }

  if @aim is some(place) { screen.bring_into_view(place) }
  event.prevent_default()
}

pub fn let_go() { @is_held = false }

fn nudge(offset: Vec2) {
  seen = screen.shown.camera()
  @aim = ((@aim else (seen.top_left + seen.size / 2)) + offset).max(Vec2.zero()).min(map_size)
}
