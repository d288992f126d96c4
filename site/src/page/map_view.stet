// A map's canvas, with its lettering laid over it.
import browser
import shading { Vec2 }
import ../country/brush { brush_radius }
import ../world/places { place_of }
import ../world/report { Report, as_distance, in_crowns }
import ./hand
import ./screen { Side }
import ./session

pub view MapView(side: Side, facts: Report) {
  <figure>
    if session.theirs is not none {
      <figcaption>
        <b>{side.title}</b>" {in_crowns(facts.spent)} for {as_distance(facts.meters())}"
      </figcaption>
    }
    <Picture side={side} facts={facts}/>
  </figure>
}

view Picture(side: Side, facts: Report) {
  <div class="map {side.name}">
    <canvas
      role="application"
      tabindex="0"
      aria-label="A shaded relief map of {session.town_name}. The arrow keys aim, more finely with Shift, and Enter uses the tool."
      on.mount={screen.attach(side, element)}
      on.pointerdown={hand.press(event)}
      on.pointermove={hand.move(event)}
      on.pointerup={hand.lift(event)}
      on.pointercancel={hand.cancel(event)}
      on.pointerleave={hand.leave()}
      on.keydown={hand.press_key(event)}
      on.keyup={if event.key == "Enter" { hand.let_go() }}
      on.blur={hand.let_go()}
      on.wheel.prevent={hand.turn_wheel(event)}
    ></canvas>
    if hand.aim is some(place) { <Ring around={place}/> }
    <Label above={place_of(facts.town)} clearance={5}><b>{session.town_name}</b></Label>
    for k, farm in facts.farms key k {
      <Label above={place_of(farm.peg)} clearance={2.1}>
        <i>
          if session.theirs is not none { "{k + 1}. " }
          {farm.name}
        </i>
        if farm.is_refused { <strong>{farm.verdict}</strong> }
      </Label>
    }
  </div>
}

// A label is `clearance` pegs above its place, or below one that's at the top of the map. It's
// shifted toward the middle, so that it doesn't run off either side.
view Label(above: Vec2, clearance: F32, children: view()) {
  is_below = above.y < clearance + 5
  at = screen.shown.fraction_at(
    above + shading.vec2(0, if is_below { clearance } else { -clearance })
  ) * 100

  <div
    class="label"
    style.left="{at.x}%"
    style.top="{at.y}%"
    style.translate="{-10 - at.x * 0.8}% {if is_below { 0 } else { -100 }}%"
  >
    children()
  </div>
}

view Ring(around: Vec2) {
  radius: F32 = if hand.tool == :farm { 1 } else { brush_radius }
  corner = screen.shown.fraction_at(around - radius) * 100
  size = screen.shown.fraction_at(around + radius) * 100 - corner

  <div class="ring" style.left="{corner.x}%" style.top="{corner.y}%" style.width="{size.x}%"></div>
}

pub view Key() {
  <p class="key muted">
    "Road to "
    <span class="lane">"1 farm"</span> <span class="byway">"2 to 4"</span> <span class="highway">
      "5 or more"
    </span>
  </p>
}
