// The axis of laps, which the timeline and the chart share.
import ../editor

// How far along the race a number of laps is, as a percentage.
pub fn percent(laps: Int) -> F64 { F64(laps) * 100.0 / F64(editor.scenario.laps) }

// Each number is over the end of its lap, which is where a stop on that lap is drawn.
pub fn numbered_laps() -> List<Int> { List.filled_by(editor.scenario.laps / 5, at => (at + 1) * 5) }
