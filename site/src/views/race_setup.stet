// What's assumed about the race: its length, its pit lane, how hard it is to pass, and the grid.
import extra/sortable { Sortable }
import ../drags
import ../editor
import ../rules/quantities
import ../rules/scenario { Change }
import ../rules/setup { Conditions }
import ./marks { CarMark }
import ./number_fields { NumberField }
import ./words

table Setting    | label: Str          | hint: Str                               | low: Int                    | high: Int                | step: Int {
  passing_margin | "Advantage to pass" | "A car that isn't this much faster a lap stays behind." | 0           | setup.max_passing_margin | 100
  lane_loss      | "Pit lane loss"     | "It's halved under caution."            | setup.min_lane_loss         | setup.max_lane_loss      | 500
  stop_time      | "Tire change"       | "A team has one box for both its cars." | setup.min_stop_time         | setup.max_stop_time      | 100
  laps           | "Race distance"     | "Each car's last stint stretches or shrinks to fit." | setup.min_laps | setup.max_laps           | 1
}

fn Setting.current(self) -> Int {
  match self {
    :passing_margin => editor.scenario.conditions.passing_margin
    :lane_loss => editor.scenario.conditions.lane_loss
    :stop_time => editor.scenario.conditions.stop_time
    // The thumb stays on a distance that's too short, so that letting go can say why it's refused.
    :laps => if editor.draft is some(:laps(laps)) { laps } else { editor.scenario.laps }
  }
}

fn Setting.change_to(self, value: Int) -> Change {
  now = editor.committed.conditions
  match self {
    :passing_margin => :conditions(Conditions { ..now, passing_margin: value })
    :lane_loss => :conditions(Conditions { ..now, lane_loss: value })
    :stop_time => :conditions(Conditions { ..now, stop_time: value })
    :laps => :laps(value)
  }
}

pub view RaceSetup() {
  <div class="setup">
    <div class="settings">
      for setting in Setting.all key setting { <Slider setting={setting}/> }
    </div>
    <StartingGrid/>
  </div>
}

// The race follows the slider as it moves, and letting go makes that one change.
view Slider(setting: Setting) {
  live current = setting.current()
  live shown = if setting == :laps { "{@current} laps" } else { words.seconds(@current) }

  <div class="setting">
    <label for="setting-{setting.name}">{setting.label}</label>
    <b>{@shown}</b>
    <input
      type="range"
      id="setting-{setting.name}"
      aria-valuetext={@shown}
      min={setting.low}
      max={setting.high}
      step={setting.step}
      value={@current}
      on.pointerdown={drags.hold_slider(event)}
      on.input={editor.set_draft(setting.change_to(value))}
      on.change={
        editor.apply(setting.change_to(value))
        editor.set_draft(none)
      }
      on.pointercancel={editor.set_draft(none)}
    />
    <p class="hint">{setting.hint}</p>
  </div>
}

view StartingGrid() {
  <section id={drags.grid_id} aria-label="Grid and pace">
    <h3>"Grid and pace"</h3>
    <p class="hint">
      "Drag a car to another slot. Its pace is the seconds that it adds to a lap of {words.seconds(scenario.best_lap)}."
    </p>
    <Sortable
      class="starting-grid"
      items={editor.scenario.grid}
      id={car => car}
      name={car => car.driver}
      label="Starting grid"
      flow={:across}
      on.move={editor.apply(:grid_slot(value.id, value.to.index))}
    >
      view row(car) {
        <span class="slot">
          <CarMark car={car}/>
          <NumberField
            label="{car.driver}'s pace"
            quantity={quantities.car_pace}
            number={editor.scenario.deficit(car)}
            on.enter={editor.apply(:deficit(car, value))}
          />
        </span>
      }
    </Sortable>
  </section>
}
