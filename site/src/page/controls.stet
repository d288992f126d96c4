// The buttons in the panel.
import icons { Icon }
import ./hand { Tool }

table icon_for(tool: Tool) -> icons.Drawing {
  :farm   => icons.house
  :raise  => icons.mountain
  :lower  => icons.shovel
  :smooth => icons.waves
}

pub view Tools() {
  <section class="tools">
    <div class="segmented" role="group" aria-label="Tool">
      for tool in Tool.all {
        <button aria-pressed={hand.tool == tool} on.click={hand.choose(tool)}>
          <Icon name={icon_for(tool)}/>{tool.label}
        </button>
      }
    </div>
    <small class="muted">{hand.tool.hint}</small>
  </section>
}
