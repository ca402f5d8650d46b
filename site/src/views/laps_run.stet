// Where the race really stands: how many laps have been run, and the gaps after the last of them.
import icons { Icon }
import ../editor
import ../rules/field { Car }
import ../rules/quantities
import ./axis
import ./number_fields { NumberField }

live laps_run = editor.scenario.laps_run()
live quantity = quantities.laps_run(editor.scenario.laps)

pub view LapsRun() {
  <div class="laps-run">
    <span aria-hidden="true">"Laps run"</span>
    <button
      class="icon small"
      aria-label="One lap fewer run"
      data-tip="One lap fewer"
      disabled={@laps_run == 0}
      on.click={editor.apply(:laps_run(@laps_run - 1))}
    >
      <Icon name={icons.minus}/>
    </button>
    <NumberField
      label="Laps run"
      quantity={@quantity}
      number={@laps_run}
      on.enter={editor.apply(:laps_run(value))}
    />
    <button
      class="icon small"
      aria-label="One more lap run"
      data-tip="One more lap"
      disabled={@laps_run == @quantity.limit}
      on.click={editor.apply(:laps_run(@laps_run + 1))}
    >
      <Icon name={icons.plus}/>
    </button>
  </div>
}

// Each field is drawn on its car's row. They're a column of their own so that Tab goes down it.
pub view GapFields() {
  if @laps_run > 0 {
    <div class="gap-fields" role="group" aria-label="Gaps after lap {@laps_run}, in seconds">
      for car in Car.all key car {
        <div class.ours={car.is_ours()}>
          <NumberField
            label="{car.driver}'s gap"
            quantity={quantities.gap}
            number={editor.scenario.standing(@laps_run).gap(car)}
            on.enter={editor.apply(:gap(car, value))}
          />
        </div>
      }
    </div>
  }
}

pub view RunShade() {
  if @laps_run > 0 {
    <div class="run-shade" style.width="{axis.percent(@laps_run)}%"></div>
  }
}
