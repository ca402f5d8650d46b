// A button that's marked `data-once` acts once for a double click or a held Enter. The mark is for
// those whose press puts another control, or another meaning, where they were.
import browser

// Whether the clicks in this row began on such a button.
var is_spent = false

fn is_on_marked_button(event: Event) -> Bool {
  event.target?.as<Element>()?.closest("[data-once]") is not none
}

// A second click may land on any control at all, so it's stopped before it gets there.
fn stop_extra_click(event: MouseEvent) {
  if event.detail > 1 and (@is_spent or is_on_marked_button(event)) {
    event.prevent_default()
    event.stop_propagation()
  }
}

task stop_extra_presses {
  document.on_mousedown(event => {
    if event.detail <= 1 { @is_spent = is_on_marked_button(event) }
    stop_extra_click(event)
  }, capture: true)

  document.on_click(event => stop_extra_click(event), capture: true)
  document.on_keydown(event => {
    if event.repeat and event.key == "Enter" and is_on_marked_button(event) {
      event.prevent_default()
    }
  })
}
