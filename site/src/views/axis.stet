// The axis of laps, which the timeline and the chart share.
import ../editor

// How far along the race a number of laps is, as a percentage.
pub fn percent(laps: Int) -> F64 { F64(laps) * 100.0 / F64(editor.scenario.laps) }

// The lap whose end is nearest to the pointer, among those that a car can stop on.
pub fn stop_lap(event: PointerEvent) -> Int {
  laps = editor.scenario.laps
  (event.x / event.width * F64(laps)).round().to_int_clamped(1, laps - 1)
}

// Each number is over the end of its lap, which is where a stop on that lap is drawn.
pub fn numbered_laps() -> List<Int> { List.filled_by(editor.scenario.laps / 5, at => (at + 1) * 5) }
