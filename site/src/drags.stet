// What's being dragged, and which keys do nothing until it's let go.
import page
import ./sliding

// A handle is a stop or the caution, on the timeline.
pub type Drag = handle | slider | grid_car

// The id of the element that the starting grid is in.
pub const grid_id = "starting-grid"

// Each kind is moved by different code, so each is found in its own way.
pub fn is_held(drag: Drag) -> Bool {
  match drag {
    :handle => sliding.is_pressed
    :slider => hold_slider.running
    // A `Sortable` reports only the drop, but marks the row that it has lifted.
    :grid_car => page.exists("#{grid_id} .lifted")
  }
}

// The browser moves a slider by itself, so each slider calls this to say that it's being held.
pub action hold_slider(event: PointerEvent) {
  restart if running

  if event.button == 0 { await Window.wait_for(["pointerup", "pointercancel"]) }
}

// Undo and Redo replace the whole race, so no drag would end in the race that it began in.
pub fn blocks_undo_keys() -> Bool { Drag.all.any(drag => is_held(drag)) }

// The other shortcuts, and a handle's own keys, change the stops, the selection or the playhead. A
// handle's drag is moving those already. A slider and the grid don't depend on them.
pub fn blocks_other_keys() -> Bool { is_held(:handle) }
