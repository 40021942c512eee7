// The tools along the bottom of the window.
import icons { Icon }
import ./hand { Tool }
import ./workshop

table icon_of(tool: Tool) -> icons.Drawing {
  :bat      => icons.hand
  :stone    => icons.stone
  :bank     => icons.spline
  :shallows => icons.waves
  :dig      => icons.shovel
}

pub view Toolbar() {
  <footer>
    <p id="hint">{hand.tool.hint}</p>
    <div class="tray">
      for tool in Tool.all {
        <button aria-pressed={hand.tool == tool} on.click={hand.choose(tool)}>
          <Icon name={icon_of(tool)}/>
          {tool.label}
        </button>
      }
      <hr/>
      <button disabled={not workshop.can_undo} on.click={workshop.step_back()}>
        <Icon name={icons.undo_2}/>
        "Undo"
      </button>
      <button disabled={not workshop.can_redo} on.click={workshop.step_forward()}>
        <Icon name={icons.redo_2}/>
        "Redo"
      </button>
    </div>
  </footer>
}
