// The keys, and the sheet that lists them.
import widgets/dialog
import widgets/shortcuts { Command }
import ./hand { Tool }
import ./rules/grid { point }
import ./session
import ./workshop

type Deed =
  | bat(x: Int, y: Int)
  | choose(Tool)
  | move(x: Int, y: Int)
  | mark
  | tap_bobbers
  | glow
  | undo
  | redo
  | cancel
  | help

const commands: List<Command<Deed>> = [
  Command { id: :bat(0, 0), label: "Bat straight up", keys: "b" },
  Command { id: :bat(-1, 0), label: "Bat left", keys: "left" },
  Command { id: :bat(1, 0), label: "Bat right", keys: "right" },
  Command { id: :bat(0, -1), label: "Bat away", keys: "up" },
  Command { id: :bat(0, 1), label: "Bat closer", keys: "down" },
  Command { id: :choose(:bat), label: "Pick up the bat", keys: "1" },
  Command { id: :choose(:stone), label: "Set stones", keys: "2" },
  Command { id: :choose(:bank), label: "Draw banks", keys: "3" },
  Command { id: :choose(:shallows), label: "Raise shallows", keys: "4" },
  Command { id: :choose(:dig), label: "Dig things away", keys: "5" },
  Command { id: :choose(:bobber), label: "Set bobbers", keys: "6" },
  Command { id: :choose(:reeds), label: "Plant reeds", keys: "7" },
  Command { id: :move(-1, 0), label: "Move the tool left", keys: "shift+left" },
  Command { id: :move(1, 0), label: "Move the tool right", keys: "shift+right" },
  Command { id: :move(0, -1), label: "Move the tool away", keys: "shift+up" },
  Command { id: :move(0, 1), label: "Move the tool closer", keys: "shift+down" },
  Command { id: :mark, label: "Begin or end a mark", keys: "m" },
  Command { id: :cancel, label: "Drop what you're drawing", keys: "escape" },
  Command { id: :tap_bobbers, label: "Stop or start the bobbers", keys: "s" },
  Command { id: :glow, label: "Turn Glow on or off", keys: "g" },
  Command { id: :undo, label: "Undo", keys: "mod+z" },
  Command { id: :redo, label: "Redo", keys: "mod+shift+z" },
  Command { id: :help, label: "Show these keys", keys: "?" },
]

var listener = shortcuts.Listener()
var shows_help = false

pub fn press(event: KeyEvent) {
  match @listener.press(event, commands) else return {
    // A held key would keep the balloon from ever landing.
    :bat(x, y) => if not event.repeat { session.ask(:bat(point(F64(x), F64(y)) * 0.7)) }
    :choose(tool) => hand.choose(tool)
    :move(x, y) => hand.move_cursor(point(F64(x), F64(y)))
    :mark => if not event.repeat { hand.press_cursor() }
    :tap_bobbers => if not event.repeat { session.ask(:tap_bobbers) }
    :glow => if not event.repeat { session.toggle_glow() }
    :undo => workshop.step_back()
    :redo => workshop.step_forward()
    :cancel => workshop.drop_mark()
    :help => show_help()
  }
}

pub fn show_help() { @shows_help = true }

pub view Help() {
  if @shows_help {
    <dialog.Dialog aria-label="Keyboard" on.close={@shows_help = false}>
      // With the focus on the button, a short window would open at the end of the list.
      <h2 tabindex="-1" autofocus>"Keyboard"</h2>
      <shortcuts.Sheet commands={commands}/>
      <button on.pointerup={hand.uncover(event)} on.click={@shows_help = false}>
        "Back to the pond"
      </button>
    </dialog.Dialog>
  }
}
