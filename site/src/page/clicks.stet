// A button may go at the first click of a double click, and leave the map to take the second.
import browser

// A press belongs to a click that's within this many milliseconds, and this many pixels.
const longest_gap = 500.0
const farthest_slip = 20.0

data Click { x: F64, y: F64, time: F64 }

var recent: List<Click> = []

// A handler in the page's markup wouldn't hear a dialog's buttons.
task listen { document.on_click(event => note(event), capture: true) }

fn note(event: MouseEvent) {
  is_by_key = event.detail == 0
  if is_by_key or event.target?.as<Element>()?.closest("button") is none { return }

  // A busy page hears of a click late, and shows the button until it does.
  now = window.performance.now()
  @recent.retain(click => now - click.time <= longest_gap)
  @recent.push(Click { x: event.client_x, y: event.client_y, time: now })
}

pub fn is_part_of_one(press: PointerEvent) -> Bool {
  @recent.any(click => {
    press.time_stamp - click.time <= longest_gap
      and (press.client_x - click.x).hypot(press.client_y - click.y) <= farthest_slip
  })
}
