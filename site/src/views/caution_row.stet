// The caution period, which can be dragged along the race or stretched at either end, and the
// button that brings the field in under it.
import icons { Icon }
import ../editor
import ../rules/caution { Caution }
import ../rules/cheap_stops
import ../rules/handles { Handle }
import ../sliding
import ./axis
import ./words

const usual_laps = 3

// In a race that's under way, it's for the caution that has just come out.
fn add_caution() {
  (laps_run, laps) = (editor.scenario.laps_run(), editor.scenario.laps)
  first = if laps_run > 0 { laps_run + 1 } else { laps / 2 }
  editor.apply(:caution(Caution { first, last: min(first + usual_laps - 1, laps) }))
}

pub view CautionRow() {
  <div class="timeline-row caution-row">
    <button
      class="small pit"
      disabled={cheap_stops.pit_lap(editor.scenario) is none}
      on.click={editor.pit_under_caution()}
    >
      "Pit under caution"
    </button>
    <div class="lane">
      if editor.scenario.caution is some(caution) {
        <div
          class="period"
          class.late={caution.first + caution.last > editor.scenario.laps}
          style.left="{axis.percent(caution.first - 1)}%"
          style.width="{axis.percent(caution.laps())}%"
        >
          <Grip handle={:caution_start} class="edge" aria-label="Start of the caution">""</Grip>
          <Grip
            handle={:caution}
            class="band"
            aria-label="Caution on {words.lap_range(caution.first, caution.last)}"
          >
            <span class.range={caution.laps() > 1}>
              if caution.laps() == 1 { "{caution.first}" } else { "{caution.first}–{caution.last}" }
            </span>
          </Grip>
          <Grip handle={:caution_end} class="edge" aria-label="End of the caution">""</Grip>
        </div>
      } else {
        <span class="hint all-green">"Green flag from start to finish"</span>
      }
    </div>
    <button
      class="ghost small toggle"
      data-once=""
      aria-label={
        if editor.scenario.caution is none { "Add a caution" } else { "Remove the caution" }
      }
      on.click={
        if editor.scenario.caution is none { add_caution() } else { editor.apply(:caution(none)) }
      }
    >
      if editor.scenario.caution is none {
        <Icon name={icons.plus}/><span class="wide-only">"Add"</span>
      } else {
        <Icon name={icons.x}/><span class="wide-only">"Remove"</span>
      }
    </button>
  </div>
}

view Grip(handle: Handle, children: view(), ...button) {
  <button
    class="plain"
    on.pointerdown={sliding.grab(handle, event)}
    on.keydown={sliding.press_key(handle, event)}
    ...
  >
    children()
  </button>
}

// Tints the laps under caution, behind whatever is drawn on the axis.
pub view CautionShade() {
  if editor.scenario.caution is some(caution) {
    <div
      class="shade"
      style.left="{axis.percent(caution.first - 1)}%"
      style.width="{axis.percent(caution.laps())}%"
    ></div>
  }
}
