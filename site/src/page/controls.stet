// The buttons in the panel.
import icons { Icon }
import extra/zoomable/buttons
import widgets/dialog
import ./hand { Tool }
import ./keeping
import ./screen
import ./session
import ./viewport { closest_zoom }

table icon_for(tool: Tool) -> icons.Drawing {
  :farm   => icons.house
  :raise  => icons.mountain
  :lower  => icons.shovel
  :smooth => icons.waves
}

pub view Tools() {
  <section class="tools">
    <div class="segmented" role="group" aria-label="Tool">
      for tool in Tool.all {
        <button aria-pressed={hand.tool == tool} on.click={hand.choose(tool)}>
          <Icon name={icon_for(tool)}/>{tool.label}
        </button>
      }
    </div>
    <button disabled={not hand.can_undo} on.click={session.send(:undo)}>
      <Icon name={icons.undo_2}/>"Undo"
    </button>
    <small class="muted">{hand.tool.hint}</small>
  </section>
}

// They're in the panel, since the whole map leaves no corner free for them.
pub view ZoomButtons() {
  <div class="zoom">
    <buttons.Buttons
      can_zoom_in={screen.shown.zoom.scale < closest_zoom}
      can_zoom_out={screen.shown.zoom.scale > 1.0}
      on.zoom={screen.zoom_by(value)}
    />
  </div>
}

// Asks before the map is replaced, unless it's blank.
pub fn may_leave() -> Bool {
  session.ours?.is_blank == true
    or await dialog.confirm(
      "Leave this country?",
      detail: "Its mountains, farms and roads will be lost.",
      accept: "Leave",
    )
}

pub view Beginnings() {
  action start_again() {
    skip if running

    if await may_leave() { session.send(:new_country(2 + Random.below(1_000_000))) }
  }

  <footer class="row">
    <label>
      <input
        type="checkbox"
        role="switch"
        checked={session.settlers_may_come}
        on.change={session.invite_settlers(checked)}
      />
      "Let settlers come"
    </label>
    <button class="small end" on.click={start_again()}>
      <Icon name={icons.dices}/>"New country"
    </button>
  </footer>
}

pub view KeepingNotice() {
  if keeping.lapse is some(lapse) {
    <p class="alert warning lapse" role="alert">
      <b>"Your map isn't being kept."</b>" {lapse.reason}"
    </p>
  }
}
