// Saves a picture of the whole map. The GPU draws it, and a pen adds the lettering.
import browser
import shading { Vec2, vec2 }
import widgets/toasts
import ../draw/margin { Caption, captions, whole_page }
import ../draw/picture { draw_print }
import ../world/lettering { Label, line_height }
import ../world/report { Report }
import ../world/sheet { Sheet }
import ./screen
import ./typeface { as_set, font_of, new_pen, serif, set_labels, tag_padding, town_spacing }

// So a pixel is a meter.
const pixels_per_peg = 20

// In pegs.
const names_em = 1.7

// These are the colors of a label in style.css.
const ink = "#2e2620"
const halo = "rgb(243 236 220 / 0.75)"
const tag = "#b41a29"

type Pen = OffscreenCanvasRenderingContext2D

pub action save_picture(map: Sheet, town_name: Text) {
  skip if running

  if screen.has_gpu != true { return apologize() }
  size = whole_page.size * pixels_per_peg
  (width, height) = (size.x.to_int_clamped(1, 8192), size.y.to_int_clamped(1, 8192))
  pixels = Uint32Array(await draw_print(map, width, height).read())

  pen = new_pen(width, height)
  pen.put_image_data(ImageData(Uint8ClampedArray(pixels.buffer), width, height), 0, 0)
  pen.text_baseline = :middle
  pen.line_join = :round
  for caption in captions(town_name, Report.of(map)) { write_caption(pen, caption) }
  for label in set_labels(map, town_name, false, names_em) { write_label(pen, label) }

  png = await pen.canvas.convert_to_blob(type: "image/png") catch _ { return apologize() }
  Files.download(File([png], "{town_name}.png", type: "image/png"))
}

// A read from a GPU that's been lost never returns, and would hold up every later picture.
task give_up_the_picture {
  run while screen.has_gpu != true

  if not save_picture.running { return }
  save_picture.stop()
  apologize()
}

fn apologize() {
  toasts.show("This browser couldn't make the picture.", kind: :error)
}

fn in_pixels(place: Vec2) -> (F64, F64) {
  at = ((place - whole_page.top_left) * pixels_per_peg).to_f64()
  (at.x, at.y)
}

fn write_caption(pen: Pen, caption: Caption) {
  pen.font = "{caption.em * pixels_per_peg}px {serif()}"
  pen.fill_style = ink
  pen.text_align = match caption.anchor {
    :left => :left
    :center => :center
    :right => :right
  }

  (x, y) = in_pixels(caption.at)
  pen.fill_text(caption.text, x, y)
}

fn write_label(pen: Pen, label: Label) {
  em = F64(names_em * pixels_per_peg)
  pen.text_align = :center
  pen.line_width = em * 0.2
  for k, line in label.lines {
    down = (F32(k) + 0.5) * line_height * names_em
    (x, y) = in_pixels(vec2(label.area.middle.x, label.area.top_left().y + down))
    pen.font = font_of(line.face, em, serif())
    pen.letter_spacing = "{if line.face == :town { town_spacing * em } else { 0.0 }}px"
    if line.face == :refusal {
      width = pen.measure_text(line.text).width + 2.0 * tag_padding * em
      pen.fill_style = tag
      pen.begin_path()
      pen.round_rect(x - width / 2.0, y - em * line_height / 2.0, width, em * line_height, em * 0.2)
      pen.fill()
    } else {
      pen.stroke_style = halo
      pen.stroke_text(as_set(line), x, y)
    }

    pen.fill_style = if line.face == :refusal { "white" } else { ink }
    pen.fill_text(as_set(line), x, y)
  }
}
