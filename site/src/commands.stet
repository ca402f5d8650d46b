// The keyboard's shortcuts, and the dialog that's open.
import widgets/shortcuts { Command }
import ./editor
import ./playback
import ./selection
import ./sliding

pub type Dialog = plan | help
pub type Action = play | previous_lap | next_lap | split | undo | redo | open(Dialog)

pub const all: List<Command<Action>> = [
  Command { id: :play, label: "Play or pause", keys: "p" },
  Command { id: :previous_lap, label: "Previous lap", keys: "," },
  Command { id: :next_lap, label: "Next lap", keys: "." },
  Command { id: :split, label: "Pit the selected car on this lap", keys: "s" },
  Command { id: :undo, label: "Undo", keys: "mod+z" },
  Command { id: :redo, label: "Redo", keys: "mod+shift+z" },
  Command { id: :open(:plan), label: "Print the plan", keys: "mod+p" },
  Command { id: :open(:help), label: "Help", keys: "?" },
]

pub var dialog: Dialog? = none
var listener = shortcuts.Listener()

pub fn open(dialog: Dialog) { @dialog = dialog }

pub fn close() { @dialog = none }

pub fn press(event: KeyEvent) {
  if sliding.is_pressed { return }
  command = @listener.press(event, all) else return
  match command {
    :play => playback.toggle()
    :previous_lap => playback.previous_lap()
    :next_lap => playback.next_lap()
    :split => selection.stop_on(selection.car, min(playback.lap, editor.scenario.laps - 1))
    :undo => editor.undo()
    :redo => editor.redo()
    :open(wanted) => open(wanted)
  }
}
