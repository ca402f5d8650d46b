// One gesture makes one edit. Where an edit puts another control, or another meaning, in the place
// of the one that made it, a double click or a held key counts once. Everywhere else each click
// counts, and a held key repeats.
//
// A button says that it's such a control by the mark `data-once`.
import browser
import ./commands

// Whether the clicks in this row began on a marked button.
var is_spent = false

fn is_on_marked_button(event: Event) -> Bool {
  event.target?.as<Element>()?.closest("[data-once]") is not none
}

// A second click may land on any control at all, so it's stopped before it gets there.
fn stop_extra_click(event: MouseEvent) {
  if event.detail > 1 and (@is_spent or is_on_marked_button(event)) {
    event.prevent_default()
    event.stop_propagation()
  }
}

task stop_extra_clicks {
  document.on_mousedown(event => {
    if event.detail <= 1 { @is_spent = is_on_marked_button(event) }
    stop_extra_click(event)
  }, capture: true)

  document.on_click(event => stop_extra_click(event), capture: true)
}

// It's the browser that turns Enter into a click, so there's no handler to ask `is_extra_key`.
task stop_extra_enters {
  document.on_keydown(event => {
    if event.repeat and event.key == "Enter" and is_on_marked_button(event) {
      event.prevent_default()
    }
  })
}

// Whether a shortcut, or a handle's key, is being held and has counted already.
pub fn is_extra_key(event: KeyEvent) -> Bool {
  // Once a stop has been removed, the next one has the focus.
  removes = event.key is "Delete" | "Backspace"

  // A split moves the playhead on, so its key would add a stop on every lap.
  splits = commands.for_key(event) == :split
  event.repeat and (removes or splits)
}
