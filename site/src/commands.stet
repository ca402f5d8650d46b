// The keyboard's shortcuts, and the dialog that's open.
import browser
import widgets/shortcuts { Command }
import ./drags
import ./editor
import ./playback
import ./presses
import ./selection

pub type Dialog = plan | help
pub type Action = play | previous_lap | next_lap | split | undo | redo | open(Dialog)

pub const all: List<Command<Action>> = [
  Command { id: :play, label: "Play or pause", keys: "p" },
  Command { id: :previous_lap, label: "Previous lap", keys: "," },
  Command { id: :next_lap, label: "Next lap", keys: "." },
  Command { id: :split, label: "Pit the selected car on this lap", keys: "s" },
  Command { id: :undo, label: "Undo", keys: "mod+z" },
  Command { id: :redo, label: "Redo", keys: "mod+shift+z" },
  Command { id: :open(:plan), label: "Print the plan", keys: "mod+p" },
  Command { id: :open(:help), label: "Help", keys: "?" },
]

pub var dialog: Dialog? = none
var listener = shortcuts.Listener()

pub fn open(dialog: Dialog) { @dialog = dialog }

pub fn close() { @dialog = none }

// The command that has this key, whether or not it may run now.
pub fn for_key(event: KeyEvent) -> Action? {
  keys = try shortcuts.keys_of(event)
  all.first_where(command => command.keys == keys)?.id
}

// Undo or Redo, if this is one of their keys.
fn history_command(event: KeyEvent) -> Action? {
  command = try for_key(event)
  if command is :undo | :redo { command } else { none }
}

// The browser's own undo goes back through the typing in every field of the page, and would put an
// old number in one that the person isn't in. This stops it, whichever key or menu asks for it.
task stop_browser_undo {
  document.on_beforeinput(event => {
    if event.input_type is "historyUndo" | "historyRedo" { event.prevent_default() }
  })
}

// No shortcut works in a dialog, Undo's included, since Stet keeps a dialog's keys from the page's
// handler that calls this. So the race can't change behind one.
pub fn press(event: KeyEvent) {
  // These work in a field too, where the listener would leave them to the browser.
  if history_command(event) is some(command) {
    event.prevent_default()
    if not drags.blocks_undo_keys() { run(command) }
  } else if not drags.blocks_other_keys() and @listener.press(event, all) is some(command) {
    if not presses.is_extra_key(event) { run(command) }
  }
}

// A field's unfinished entry keeps Undo's keys from the page, since what was done last is the
// typing. Undo drops it, and it has nothing to redo. Returns true if the entry is to be dropped.
pub fn press_in_entry(event: KeyEvent) -> Bool {
  command = history_command(event) else return false
  if drags.blocks_undo_keys() { return false }
  event.prevent_default()
  event.stop_propagation()
  command == :undo
}

fn run(command: Action) {
  match command {
    :play => playback.toggle()
    :previous_lap => playback.previous_lap()
    :next_lap => playback.next_lap()
    :split => selection.stop_on(selection.car, min(playback.lap, editor.scenario.laps - 1))
    :undo => editor.undo()
    :redo => editor.redo()
    :open(wanted) => open(wanted)
  }
}
