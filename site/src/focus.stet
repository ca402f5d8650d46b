// The keyboard's focus stays with its stop as other stops come and go. A stop's controls are drawn
// by its place among the car's stops, so they keep the focus as it moves, but may then be given to
// another stop. So each has an id that goes by its lap, by which the focus finds it again.
import page
import ./editor
import ./rules/field { Car }

// `tires` and `split` are the controls of the stint that follows a stop, or the start.
pub type Control = handle | select | remove | tires | split

const id_prefix: HtmlName = "stop-control"

// `lap` is the stop's, or for a stint's control the stint's first.
pub fn id(control: Control, car: Car, lap: Int) -> HtmlName {
  "{id_prefix}-{control.name}-{car.name}-{lap}"
}

// This finds the focus before the page is drawn again, and puts it back afterward.
task follow_stops {
  restart on editor.committed_stops

  (focused, _) = Window.find("[id^={id_prefix}]:focus", "id").first() else return
  await next_draw()
  if page.exists("{page.id_selector(focused)}:not(:focus)") { Window.focus(focused) }
}
