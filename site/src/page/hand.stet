// The tool that's in hand. pointer.stet and keys.stet aim it, grip it and let it go.
import shading { Vec2 }
import ../country/brush { Brush, Effect }
import ./pointer
import ./session

pub table Tool | label: Str | effect: Effect? | hint: Str {
  farm         | "Farm"     | none            | "Tap the map to place a farm. Scroll to zoom."
  raise        | "Raise"    | :raise          | "Hold or drag to raise a mountain. Roads stay put."
  lower        | "Lower"    | :lower          | "Hold or drag to dig a valley or a lake."
  smooth       | "Smooth"   | :smooth         | "Hold or drag to wear crags down."
}

pub type Grip = by_key | by_pointer

pub var tool = Tool.farm

// The place that the tool is over.
pub var aim: Vec2? = none
var grips = Set<Grip>()

// A stroke lasts while anything grips the brush, whether or not it's over the map.
pub live is_sculpting = @tool.effect is not none and not @grips.is_empty()
pub live is_sculpting_by_pointer = @is_sculpting and @grips.has(:by_pointer)
pub live can_undo = session.has_a_stroke_to_undo and not @is_sculpting

pub fn choose(chosen: Tool) {
  let_go()
  @tool = chosen
}

pub fn aim_at(place: Vec2?) { @aim = place }

pub fn grip(how: Grip) {
  was_sculpting = @is_sculpting
  _ = @grips.add(how)
  if @is_sculpting and not was_sculpting { session.send(:begin_stroke) }
}

pub fn release(how: Grip) {
  was_sculpting = @is_sculpting
  _ = @grips.swap_remove(how)
  if was_sculpting and not @is_sculpting { session.send(:end_stroke) }
}

// Ends any stroke, though the key or the pointer may still be down.
pub fn let_go() {
  pointer.end_press()
  release(:by_key)
}

pub fn tap() {
  if @tool == :farm and @aim is some(place) { session.send(:place_farm(place)) }
}

// This is none unless a stroke is under way and the brush is over the map.
pub fn held_brush() -> Brush? {
  if @is_sculpting { Brush { at: try @aim, effect: try @tool.effect } } else { none }
}
