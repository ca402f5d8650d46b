// The selected car's plan as plain controls, for choosing tires and for use without a mouse.
import icons { Icon }
import ../editor
import ../focus
import ../rules/field { Car }
import ../rules/plan { Stint }
import ../rules/tires { TireSet }
import ../selection
import ./marks { CarMark }
import ./words

pub view StintList(car: Car) {
  <div
    class="stint-list"
    role="group"
    aria-label="{car.driver}'s stints"
    data-team={car.team.name}
    tabindex="-1"
  >
    <CarMark car={car}/>
    for at, stint in editor.scenario.stints(car) key at {
      <StintControls car={car} stint={stint}/>
      if stint.last < editor.scenario.laps { <StopControls car={car} lap={stint.last}/> }
    }
  </div>
}

view StintControls(car: Car, stint: Stint) {
  live laps = words.lap_range(stint.first, stint.last)

  <div class="chip tires" data-compound={stint.set.compound.name}>
    <select
      id={focus.id(:tires, car, stint.first)}
      aria-label="Tires for {@laps}"
      value={stint.set}
      on.change={editor.apply(:change_set(car, stint.first, value))}
    >
      for set in TireSet.all key set {
        obstacle = obstacle_to(car, Stint { ..stint, set })
        <option value={set.name} disabled={obstacle is not none}>
          "{set.label} · {obstacle else age_at(car, set, stint.first)}"
        </option>
      }
    </select>
    if not editor.scenario.has_run(stint.last) {
      <SplitButton car={car} stint={stint}/>
    }
  </div>
}

// Halves what's left of a stint.
view SplitButton(car: Car, stint: Stint) {
  live first = max(stint.first, editor.race.first_lap())
  live laps = words.lap_range(@first, stint.last)

  <button
    id={focus.id(:split, car, stint.first)}
    class="ghost icon small"
    data-once=""
    aria-label="Split {@laps}"
    data-tip="Split {@laps} in half"
    disabled={@first == stint.last}
    on.click={selection.stop_on(car, (@first + stint.last - 1) / 2)}
  >
    <Icon name={icons.scissors}/>
  </button>
}

fn obstacle_to(car: Car, stint: Stint) -> Text? {
  match try editor.scenario.plan(car.team).clash(car.seat, stint) {
    :on_teammate(_, _) => "on {car.teammate().code}"
    :no_change(_) => "no change"
  }
}

fn age_at(car: Car, set: TireSet, lap: Int) -> Text {
  raced_laps = editor.scenario.plan(car.team).laps_before(set, lap)
  words.age(editor.scenario.rubber(car.team, set).age(raced_laps))
}

view StopControls(car: Car, lap: Int) {
  <div class="chip pit" class.selected={selection.stop == lap}>
    <button
      id={focus.id(:select, car, lap)}
      class="ghost small"
      aria-pressed={selection.stop == lap}
      on.click={selection.select_stop(car, lap)}
    >
      "Lap {lap}"
    </button>
    <button
      id={focus.id(:remove, car, lap)}
      class="ghost icon small"
      data-once=""
      aria-label="Remove the stop on lap {lap}"
      data-tip="Remove this stop"
      on.click={editor.apply(:remove_stop(car, lap))}
    >
      <Icon name={icons.x}/>
    </button>
  </div>
}
