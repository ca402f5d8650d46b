// A team's tire sets: how each performs, and where it's used.
import fields
import extra/data_table
import ../editor
import ../rules/field { Team }
import ../rules/plan { Seat }
import ../rules/quantities
import ../rules/tires { Rubber, TireSet }
import ../selection
import ./axis
import ./marks { SetMark }
import ./number_fields { NumberField }
import ./words

data Line { set: TireSet }
Line is fields.Fields

pub view TireSets() {
  live team = selection.car.team
  live columns = [
    data_table.column("set", "Set", sortable: false),
    data_table.column("pace", "Pace, +s a lap", has_data: false),
    data_table.column("wear", "Wear, +s each lap", has_data: false),
    data_table.column("used", "Age at start", has_data: false),
    data_table.column("stints", "In this race", cell_class: "fills", has_data: false),
    data_table.column("age", "Age at flag", numeric: true, has_data: false),
  ]

  live table =
    data_table.table(TireSet.all.map(set => Line { set }), line => line.set.name, @columns)

  <div class="teams">
    <div class="segmented" role="group" aria-label="Team">
      for team in Team.all key team {
        <button
          class="small"
          aria-pressed={team == @team}
          on.click={selection.select_car(team.car(:first))}
        >
          {team.label}
        </button>
      }
    </div>
    <p class="hint">
      "{@team.car(:first).driver} and {@team.car(:second).driver} share these. A reused set keeps its wear."
    </p>
  </div>
  <data_table.Table key={@team} table={@table} label="Tire sets" cards={false} class="compact sets">
    view cell(line, field) { <Cell team={@team} set={line.set} field={field}/> }
  </data_table.Table>
}

view Cell(team: Team, set: TireSet, field: Str) {
  live rubber = editor.scenario.rubber(team, set)
  live raced_laps = editor.scenario.plan(team).laps_before(set, editor.scenario.laps + 1)

  fn change(to: Rubber) { editor.apply(:rubber(team, set, to)) }

  match field {
    "set" => {
      <SetMark set={set}/>
      <span class="hint">" {set.compound.label}"</span>
    }
    "pace" => <NumberField
      label="{set.label}'s pace"
      quantity={quantities.set_pace}
      number={@rubber.pace}
      on.enter={change(Rubber { ..@rubber, pace: value })}
    />
    "wear" => <NumberField
      label="{set.label}'s wear"
      quantity={quantities.wear}
      number={@rubber.wear_rate}
      on.enter={change(Rubber { ..@rubber, wear_rate: value })}
    />
    "used" => <NumberField
      label="{set.label}'s age"
      quantity={quantities.age}
      number={@rubber.used_laps}
      on.enter={change(Rubber { ..@rubber, used_laps: value })}
    />
    "stints" => <Usage team={team} set={set}/>
    else => <span class="age">"{@rubber.age(@raced_laps).with_noun("lap", "laps")}"</span>
  }
}

view Usage(team: Team, set: TireSet) {
  <div class="usage" id="usage-{set.name}" data-compound={set.compound.name}>
    for seat in Seat.all key seat {
      car = team.car(seat)
      for stint in editor.scenario.stints(car).filter(it => it.set == set) key stint.first {
        <span
          data-tip="{car.driver}, {words.lap_range(stint.first, stint.last)}"
          style.left="{axis.percent(stint.first - 1)}%"
          style.width="{axis.percent(stint.laps())}%"
        >
          "{car.code} {stint.first}–{stint.last}"
        </span>
      }
    }
  </div>
}
