// The tools along the bottom of the window.
import icons { Icon }
import ./built
import ./draft
import ./hand { Tool }
import ./saves
import ./workshop

table icon_of(tool: Tool) -> icons.Drawing {
  :bat      => icons.hand
  :stone    => icons.stone
  :bank     => icons.spline
  :shallows => icons.waves
  :dig      => icons.shovel
  :bobber   => icons.circle_dot
  :reeds    => icons.wheat
}

// A scene's caption takes the place of the first hint, except in the one that greets a newcomer.
live hint: Text = match (hand.tool, built.scene) {
  (:bat, some(scene)) if scene != :garden => scene.caption
  _ if hand.refusal == :on_land => "A bobber needs water to float in."
  _ if hand.refusal == :too_many => "A pond holds twelve bobbers. Dig one away to set another."
  (:bobber, _) if draft.is_by_keys => "M sets the bobber here, and Esc drops it."
  _ if draft.is_by_keys => "Shift and the arrows drag. M ends the mark, and Esc drops it."
  _ if hand.is_using_keys => "Shift and the arrows move the ring, and M begins a mark."
  else => hand.tool.hint
}

pub view Toolbar() {
  <footer>
    if saves.has_failed {
      <p id="unsaved" role="alert">
        "The browser won't save your latest changes. Removing a pond may make room."
      </p>
    }
    <p id="hint">{@hint}</p>
    <div class="tray tools">
      for tool in Tool.all {
        <button aria-pressed={hand.tool == tool} on.click={hand.choose(tool)}>
          <Icon name={icon_of(tool)}/>
          {tool.label}
        </button>
      }
    </div>
    <div class="tray steps">
      <button disabled={not built.can_undo} on.click={workshop.step_back()}>
        <Icon name={icons.undo_2}/>
        "Undo"
      </button>
      <button disabled={not built.can_redo} on.click={workshop.step_forward()}>
        <Icon name={icons.redo_2}/>
        "Redo"
      </button>
    </div>
  </footer>
}
