// Where the race really stands: how many laps have been run, and the gaps after the last of them.
import icons { Icon }
import widgets/toasts
import ../editor
import ../rules/field { Car }
import ../rules/standing { TypedGap, max_typed_gap }
import ./axis

type Seconds = Decimal(3)

live laps_run = editor.scenario.laps_run()
live limit = editor.scenario.laps - 1

// The fields hand in their text, so that Enter turns down a blank or a word as it does a bad
// number.
fn enter_laps(text: Str) {
  if text.to_int() is some(laps) and 0 <= laps <= @limit {
    editor.apply(:laps_run(laps))
  } else {
    toasts.show("Laps run has to be a whole number from 0 to {@limit}.")
  }
}

fn enter_gap(car: Car, text: Str) {
  if Seconds.read(text) is some(seconds) and TypedGap.of(seconds.units) is some(gap) {
    editor.apply(:gap(car, gap))
  } else {
    toasts.show("{car.driver}'s gap has to be from 0 to {max_typed_gap / 1000} s, to a thousandth.")
  }
}

pub view LapsRun() {
  <div class="laps-run">
    <span aria-hidden="true">"Laps run"</span>
    <button
      class="icon small"
      aria-label="One lap fewer run"
      data-tip="One lap fewer"
      disabled={@laps_run == 0}
      on.click={editor.apply(:laps_run(@laps_run - 1))}
    >
      <Icon name={icons.minus}/>
    </button>
    <input
      type="number"
      aria-label="Laps run"
      min="0"
      max={@limit}
      value="{@laps_run}"
      on.change={enter_laps(value)}
    />
    <button
      class="icon small"
      aria-label="One more lap run"
      data-tip="One more lap"
      disabled={@laps_run == @limit}
      on.click={editor.apply(:laps_run(@laps_run + 1))}
    >
      <Icon name={icons.plus}/>
    </button>
  </div>
}

// Each field is drawn on its car's row. They're a column of their own so that Tab goes down it.
pub view GapFields() {
  if @laps_run > 0 {
    <div class="gap-fields" role="group" aria-label="Gaps after lap {@laps_run}, in seconds">
      for car in Car.all key car {
        <div class.ours={car.is_ours()}>
          <input
            type="number"
            aria-label="{car.driver}'s gap"
            min="0"
            step="any"
            value="{Seconds.units(editor.scenario.standing(@laps_run).gap(car))}"
            on.change={enter_gap(car, value)}
          />
        </div>
      }
    </div>
  }
}

pub view RunShade() {
  if @laps_run > 0 {
    <div class="run-shade" style.width="{axis.percent(@laps_run)}%"></div>
  }
}
