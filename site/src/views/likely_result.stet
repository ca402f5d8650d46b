// The whole field's gaps at the flag, for the printed plan.
import fields
import extra/data_table
import ../editor
import ../rules/field { Car }
import ../rules/forecast { doubt_percent }
import ../rules/race { Race }
import ./words

data ResultLine { car: Car, stops: Text, likely: Text, less_wear: Text, more_wear: Text }
ResultLine is fields.Fields

fn result_lines() -> List<ResultLine> {
  others = forecast.of(editor.scenario)
  editor.race.order(editor.race.laps()).map(car => {
    stops = editor.scenario.stops(car).map(lap => "{lap}")
    ResultLine {
      car,
      stops: if stops.is_empty() { "None" } else { stops.join(", ") },
      likely: result_in(editor.race, car),
      less_wear: result_in(others.less_wear, car),
      more_wear: result_in(others.more_wear, car),
    }
  })
}

fn result_in(race: Race, car: Car) -> Text {
  position = race.finish(car)
  if position == 1 {
    "P1"
  } else {
    "P{position} {words.signed(race.gap_to_leader(car, race.laps()))} s"
  }
}

pub view LikelyResult() {
  live columns = [
    data_table.column("car", "Driver", sortable: false),
    data_table.column("stops", "Stops on lap", sortable: false),
    data_table.column("likely", "Likely", sortable: false),
    data_table.column("less_wear", "With {doubt_percent}% less wear", sortable: false),
    data_table.column("more_wear", "With {doubt_percent}% more wear", sortable: false),
  ]

  live table = data_table.table(result_lines(), line => line.car.name, @columns)

  <section id="likely-result">
    <h3>"Gaps to the winner"</h3>
    <data_table.Table table={@table} label="Gaps to the winner" cards={false} class="compact">
      view cell(line, field) {
        <span style.font-weight={if line.car.is_ours() { 700 } else { 400 }}>
          if field == "car" { "{line.car.driver}" } else { "{@table.cell_text(line, field)}" }
        </span>
      }
    </data_table.Table>
  </section>
}
