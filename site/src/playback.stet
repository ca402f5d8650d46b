// The moment of the race that the circuit shows. It stays with the selected stop's rejoin until
// someone scrubs or plays, and goes back there when a stop is next selected. It also follows a
// caution that's being moved, and never goes back into the laps that have been run.
import ./editor
import ./rules/replay { Replay }
import ./selection

pub table Speed | label: Str | factor: F64 {
  slow          | "10×"      | 10.0
  medium        | "30×"      | 30.0
  fast          | "100×"     | 100.0
}

// A car is clear of the pit lane this many milliseconds into its lap.
const merge_time = 7000

pub var is_playing = false
pub var speed = Speed.medium

// This is in laps and not in time, so that it holds still on the timeline while the race is edited.
var scrubbed_to: F64? = none

// The figure for Laps run that the playhead last moved to.
var followed = 0.0

live replay = Replay(editor.race)
live earliest = F64(editor.race.laps_run())
live race_laps = F64(editor.race.laps())

live rejoin_laps = selection.coming_stop.map(
  lap => @replay.laps_at(F64(editor.race.time(selection.car, lap) + merge_time))
)

// How far the leader has gone at the moment that's shown, in laps.
pub live playhead = (@scrubbed_to else @rejoin_laps else @earliest).clamp(@earliest, @race_laps)
pub live is_finished = @playhead == @race_laps
pub live lap = (@playhead.floor() + 1.0).to_int_clamped(1, editor.race.laps())
pub live time = @replay.time_after(@playhead)
pub live places = @replay.places(@time)

pub fn scrub_to(laps: F64) {
  @is_playing = false
  @scrubbed_to = laps.clamp(@earliest, @race_laps)
}

pub fn next_lap() { scrub_to(@playhead.floor() + 1.0) }

pub fn previous_lap() { scrub_to(@playhead.ceil() - 1.0) }

pub fn follow_selection() {
  if not @is_playing { @scrubbed_to = none }
}

// Goes to late in the caution's last lap, when the field is at its closest.
pub fn follow_caution() {
  caution = editor.scenario.caution else return
  if not @is_playing { @scrubbed_to = F64(caution.last) - 0.2 }
}

pub fn toggle() {
  @scrubbed_to = if @is_finished { @earliest } else { @playhead }
  @is_playing = not @is_playing
}

pub fn set_speed(speed: Speed) { @speed = speed }

// Undo and another tab change Laps run too, so this watches the figure and not its controls.
task follow_laps_run {
  restart on @earliest

  if @followed != @earliest { scrub_to(@earliest) }
  @followed = @earliest
}

task play {
  run while @is_playing

  var last_frame = await Window.next_frame()
  loop {
    now = await Window.next_frame()

    // A hidden tab gets no frames, and shouldn't skip ahead when it's shown again.
    elapsed = min(now - last_frame, 250.0)
    last_frame = now
    @scrubbed_to = @replay.laps_at(@time + elapsed * @speed.factor)
    if @is_finished { @is_playing = false }
  }
}
