// The same stop a few laps earlier or later, side by side. Pressing a column moves the stop there.
import ../editor
import ../preview
import ../rules/compare { Alternative, Outcome }
import ../rules/field { Car }
import ./words

// The bars are never scaled to less than this, so that a trivial difference looks trivial.
const least_scale = 2000

pub view Comparison(car: Car, stop: Int) {
  live alternatives = compare.alternatives(preview.scenario, car, stop)
  live best = compare.best(@alternatives)
  live planned = preview.race.time(car, preview.race.laps())
  live scale = @alternatives
      .filter_map(it => it.outcome())
      .map(it => (it.race_time - @planned).abs())
      .max()
    else 0

  <section aria-label="Earlier or later">
    <h3>"Earlier or later"</h3>
    if @best is some(choice) { <p class="advice">{advise(choice, @planned)}</p> }
    // A split that's only pointed at has no stop to move.
    <div class="options" inert={preview.is_split}>
      <div class="option legend" aria-hidden="true">
        <span>"Lap"</span>
        <span class="bars"><span>"Faster"</span><span>"Slower"</span></span>
        <span>"Time"</span>
        <span>"Rejoins"</span>
        <span>"Finishes"</span>
      </div>
      for option in @alternatives {
        <button
          class="plain option"
          class.best={option.shift == @best?.shift}
          data-once=""
          aria-pressed={option.shift == 0}
          aria-label={describe(option, @planned)}
          disabled={option.verdict is :already_run | :out_of_reach}
          on.click={editor.apply(:move_stop(car, stop, option.lap))}
        >
          <b>
            if 1 <= option.lap < preview.scenario.laps { {option.lap} } else { "–" }
          </b>
          match option.verdict {
            :possible(outcome) => <Figures
              outcome={outcome}
              planned={@planned}
              scale={max(@scale, least_scale)}
            />
            :blocked(_) => <small>"Set in use"</small>
            :already_run => <small>"Already run"</small>
            :out_of_reach => <small>"No room"</small>
          }
        </button>
      }
    </div>
  </section>
}

view Figures(outcome: Outcome, planned: Int, scale: Int) {
  live loss = outcome.race_time - planned

  <span class="bars">
    <span
      class="bar"
      class.slower={@loss > 0}
      style.height="{50.0 * F64(@loss.abs()) / F64(scale)}%"
    ></span>
  </span>
  <span class="time">{words.signed(@loss)}</span>
  <span class="rejoins">"P{outcome.rejoins}"</span>
  <b class="finishes">"P{outcome.finishes}"</b>
}

fn advise(best: Alternative, planned: Int) -> Text {
  if best.shift == 0 { return "No nearby lap beats lap {best.lap}." }
  outcome = best.outcome() else panic("the best lap is a possible one")
  when =
    "{best.shift.abs().with_noun("lap", "laps")} {if best.shift < 0 { "earlier" } else { "later" }}"
  "Best is {when}: P{outcome.finishes}, {words.time_change(outcome.race_time - planned)}."
}

fn describe(option: Alternative, planned: Int) -> Text {
  match option.verdict {
    :possible(outcome) => "Stop on lap {option.lap}: rejoins P{outcome.rejoins}, finishes P{outcome.finishes}, {words.time_change(outcome.race_time - planned)}"
    :blocked(_) => "Stop on lap {option.lap}: the set is in use"
    :already_run => "Stop on lap {option.lap}: already run"
    :out_of_reach => "Stop on lap {option.lap}: no room"
  }
}
