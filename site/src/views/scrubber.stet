// The ruler above the timeline, which is a slider that moves the field round the circuit.
import ../drags
import ../editor
import ../playback
import ./axis

const steps_a_lap = 20.0

pub view Scrubber() {
  <div id="ruler" class="ruler" style.--laps={editor.scenario.laps}>
    for lap in axis.numbered_laps() { <span style.left="{axis.percent(lap)}%">{lap}</span> }
    <ScrubSlider aria-label="Scrub through the race"/>
  </div>
}

pub view ScrubSlider(...input) {
  live step = (playback.playhead * steps_a_lap).round().to_int_clamped(0, Int.max_value())

  <input
    type="range"
    aria-valuetext="Lap {playback.lap}"
    min="0"
    max={F64(editor.scenario.laps) * steps_a_lap}
    value={@step}
    on.pointerdown={drags.hold_slider(event)}
    on.input={playback.scrub_to(F64(value) / steps_a_lap)}
    ...
  />
}

pub view Playhead() {
  <div class="playhead" style.left="{100.0 * playback.playhead / F64(editor.scenario.laps)}%"></div>
}
