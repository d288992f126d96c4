// A map's canvas, with its lettering laid over it.
import browser
import shading { Vec2 }
import ../country/brush { brush_radius }
import ../world/lettering { Label }
import ../world/report { Report, as_distance, in_crowns }
import ./hand
import ./keys
import ./pointer
import ./screen { Side }
import ./session

pub view MapView(side: Side, facts: Report) {
  <figure>
    if session.theirs is not none {
      <figcaption>
        <b>{side.title}</b>" {in_crowns(facts.spent)} for {as_distance(facts.meters())}"
      </figcaption>
    }
    <Picture side={side}/>
  </figure>
}

view Picture(side: Side) {
  <div class="map {side.name}">
    <canvas
      role="application"
      tabindex="0"
      aria-label="A shaded relief map of {session.town_name}. The arrow keys aim, more finely with Shift, and Enter uses the tool."
      on.mount={screen.attach(side, element)}
      on.pointerdown={pointer.press(event)}
      on.pointermove={pointer.move(event)}
      on.pointerup={pointer.lift(event)}
      on.pointercancel={pointer.cancel(event)}
      on.pointerleave={pointer.leave()}
      on.keydown={keys.press(event)}
      on.keyup={keys.lift(event)}
      on.blur={hand.let_go()}
      on.wheel.prevent={pointer.turn_wheel(event)}
    ></canvas>
    if hand.aim is some(place) { <Ring around={place}/> }
    for k, label in session.labels.get(side) else [] key k { <Name label={label}/> }
  </div>
}

view Name(label: Label) {
  at = screen.shown.fraction_at(label.area.middle) * 100

  <div
    class="label"
    style.left="{at.x}%"
    style.top="{at.y}%"
    style.font-size="{screen.shown.type_size()}px"
  >
    for line in label.lines key line.face {
      match line.face {
        :town => <b>{line.text}</b>
        :farm => <i>{line.text}</i>
        :refusal => <strong>{line.text}</strong>
      }
    }
  </div>
}

view Ring(around: Vec2) {
  radius: F32 = if hand.tool == :farm { 1 } else { brush_radius }
  corner = screen.shown.fraction_at(around - radius) * 100
  size = screen.shown.fraction_at(around + radius) * 100 - corner

  <div class="ring" style.left="{corner.x}%" style.top="{corner.y}%" style.width="{size.x}%"></div>
}

pub view Key() {
  <section class="key muted" aria-label="Key">
    <p>
      "Road to "
      <span class="lane">"1 farm"</span> <span class="byway">"2 to 4"</span> <span class="highway">
        "5 or more"
      </span>
    </p>
    <p>
      <Symbol label="Bridge">
        <path class="parapets" d="M2 2l2 3h14l2-3M2 14l2-3h14l2 3M8 5V3M14 5V3M8 11v2M14 11v2"/>
        <path class="paving" d="M0 8h22"/>
      </Symbol>
      <Symbol label="Tunnel">
        <path class="portals" d="M1 4a4 4 0 0 1 0 8M21 4a4 4 0 0 0 0 8"/>
        <path class="bore" d="M6 6h11M6 10h11"/>
      </Symbol>
      <Symbol label="Spiral">
        <circle class="tower" cx="11" cy="8" r="7.5"/>
        <path class="casing" d="M0 2.5h22"/>
        <path
          class="coil"
          d="M0 2.5h22M11 2.5a5 5 0 0 1 0 10a3.5 3.5 0 0 1 0-7a1.8 1.8 0 0 1 0 3.6"
        />
      </Symbol>
      <Symbol label="Short farm"><path class="unpaid" d="M0 8h22"/></Symbol>
    </p>
  </section>
}

view Symbol(label: Str, children: view()) {
  <span>
    <svg viewBox="0 0 22 16" width="22" height="16" aria-hidden="true">children()</svg>{label}
  </span>
}
