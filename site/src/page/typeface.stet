// The type that names are set in. The rules for `.label` in style.css have to agree with it.
import browser
import ../world/lettering { Face, Label, Line, labels_for }
import ../world/sheet { Sheet }

// In ems. The town's letters are spaced out, and a refusal is on a tag that's wider than it is.
pub const town_spacing = 0.16
pub const tag_padding = 0.35

pub fn serif() -> Text {
  window.get_computed_style(document.element("body")).get_property_value("--serif")
}

pub fn font_of(face: Face, pixels: F64, family: Str) -> Text {
  "{if face == :farm { "italic " } else { "" }}600 {pixels}px {family}"
}

pub fn as_set(line: Line) -> Text {
  if line.face == :town { line.text.upper_ascii() } else { line.text }
}

pub fn new_pen(width: Int, height: Int) -> OffscreenCanvasRenderingContext2D {
  OffscreenCanvas(width, height).get_context("2d") else panic("a new canvas has a 2D context")
}

pub fn set_labels(map: Sheet, town_name: Str, is_numbered: Bool, em: F32) -> List<Label> {
  (pen, family) = (new_pen(1, 1), serif())
  labels_for(map, town_name, is_numbered, em, line => width_in_ems(line, family, pen))
}

fn width_in_ems(line: Line, family: Str, pen: OffscreenCanvasRenderingContext2D) -> F32 {
  pen.font = font_of(line.face, 100, family)
  extra = match line.face {
    :town => F64(line.text.size) * town_spacing
    :farm => 0.0
    :refusal => 2.0 * tag_padding
  }

  F32(pen.measure_text(as_set(line)).width / 100.0 + extra)
}
