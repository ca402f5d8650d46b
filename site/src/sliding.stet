// Moves a handle on the timeline, by the pointer or by the arrow keys. A drag is shown as it goes,
// and becomes one change when it's dropped.
import page
import extra/sortable/dragging
import ./drags
import ./editor
import ./playback
import ./presses
import ./rules/handles { Handle }
import ./selection

// Where the pointer went down, in pixels from the left of the window.
var grabbed_at = 0.0
var held: Handle? = none
var laps_moved = 0

live drag = dragging.drag<Handle>(
  on.lift: lift(value),
  on.follow: follow(),
  on.drop: drop(),
  on.cancel: let_go(),
)

pub live is_pressed = @drag.is_pressed

pub fn grab(handle: Handle, event: PointerEvent) {
  if @drag.begin(handle, event.handle, on_handle: true) { @grabbed_at = event.client_x }
}

// The move that lifts a handle may be the drag's only one.
fn lift(handle: Handle) {
  @held = handle
  select(handle)
  follow()
}

fn select(handle: Handle) {
  if handle is :stop(car, lap) { selection.select_stop(car, lap) }
}

fn follow() {
  handle = @held else return
  lane = page.rect("#ruler") else return
  laps = F64(editor.scenario.laps) * (@drag.pointer.x - @grabbed_at) / lane.width
  @laps_moved = laps.round().to_int_clamped(-editor.scenario.laps, editor.scenario.laps)
  editor.set_draft(handles.slide(editor.committed, handle, @laps_moved)?.change)
  if handle is not :stop(_, _) { playback.follow_caution() }
}

fn drop() {
  if @held is some(handle) { move(handle, @laps_moved) }
  let_go()
}

fn let_go() {
  @held = none
  editor.set_draft(none)
}

task cancel_on_escape {
  run while @held is not none

  await Window.wait_for_key("Escape")
  @drag.stop()
  let_go()
}

pub fn press_key(handle: Handle, event: KeyEvent) {
  if event.key is not ("ArrowLeft" | "ArrowRight" | "Delete" | "Backspace") { return }
  if drags.blocks_other_keys() { return }

  event.prevent_default()
  event.stop_propagation()
  if presses.is_extra_key(event) { return }

  select(handle)
  match event.key {
    "ArrowLeft" => move(handle, -1)
    "ArrowRight" => move(handle, 1)
    else => remove(handle)
  }
}

fn move(handle: Handle, laps: Int) {
  slide = handles.slide(editor.committed, handle, laps) else return
  editor.apply(slide.change)
  if handle is not :stop(_, _) { playback.follow_caution() }
  if slide.blocked_by is some(refusal) { editor.explain(refusal) }
}

fn remove(handle: Handle) {
  editor.apply(if handle is :stop(car, lap) { :remove_stop(car, lap) } else { :caution(none) })
}
