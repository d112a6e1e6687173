// The keyboard's shortcuts.
import widgets/shortcuts { Command }
import ../rules/layout { Kind }
import ./arranging
import ./keeper
import ./playback
import ./selection

pub type Action = choose(Kind) | turn | remove | cancel | watch | undo | redo

pub const all: List<Command<Action>> = [
  Command { id: :choose(:grass), label: "Place grass", keys: "1" },
  Command { id: :choose(:current), label: "Place currents", keys: "2" },
  Command { id: :choose(:feeder), label: "Place feeders", keys: "3" },
  Command { id: :turn, label: "Turn a current around", keys: "t" },
  Command { id: :remove, label: "Remove a piece", keys: "backspace" },
  Command { id: :cancel, label: "Cancel a drag", keys: "escape" },
  Command { id: :watch, label: "Watch, or stop watching", keys: "w" },
  Command { id: :undo, label: "Undo", keys: "mod+z" },
  Command { id: :redo, label: "Redo", keys: "mod+shift+z" },
]

// Delete works too, but one line of help is enough.
const spares: List<Command<Action>> = [Command { id: :remove, label: "Remove", keys: "delete" }]

var listener = shortcuts.Listener()

pub fn press(event: KeyEvent) {
  chosen = @listener.press(event, all + spares) else return
  match chosen {
    :choose(kind) => arranging.choose_tool(kind)
    :turn => arranging.turn_around()
    :remove => arranging.remove()
    :cancel => selection.let_go()
    :watch => if not event.repeat { playback.toggle() }
    :undo => keeper.undo_step()
    :redo => keeper.redo_step()
  }
}
