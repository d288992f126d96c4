// What the keys do: the arrows aim the tool, Enter uses it, and Ctrl+Z undoes a stroke.
import shading { Vec2, vec2 }
import widgets/shortcuts
import ../world/places { map_size }
import ./hand
import ./screen
import ./session { Command }

var listener = shortcuts.Listener()

// Shortcuts work wherever the focus is, and even before a frame has shown the stroke.
pub fn press_anywhere(event: KeyEvent) {
  undo = shortcuts.Command { id: Command.undo, label: "Undo", keys: "mod+z" }
  if not hand.is_sculpting and @listener.press(event, [undo]) is some(command) {
    session.send(command)
  }
}

// The rest only work while a map has the focus.
pub fn press(event: KeyEvent) {
  pegs: F32 = if event.shift { 1 } else { 2 }
  match event.key {
    "ArrowLeft" => nudge(vec2(-pegs, 0))
    "ArrowRight" => nudge(vec2(pegs, 0))
    "ArrowUp" => nudge(vec2(0, -pegs))
    "ArrowDown" => nudge(vec2(0, pegs))
    "Enter" => if not event.repeat {
      hand.grip(:by_key)
      hand.tap()
    }
    else => return
  }

  if hand.aim is some(place) { screen.bring_into_view(place) }
  event.prevent_default()
}

pub fn lift(event: KeyEvent) {
  if event.key == "Enter" { hand.release(:by_key) }
}

fn nudge(offset: Vec2) {
  seen = screen.shown.camera()
  from = hand.aim else (seen.top_left + seen.size / 2)
  hand.aim_at((from + offset).max(Vec2.zero()).min(map_size))
}
