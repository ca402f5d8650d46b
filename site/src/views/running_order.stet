// The order at the playhead, or the result once the winner has taken the flag.
import fields
import extra/data_table
import ../editor
import ../playback
import ../rules/field { Car }
import ../selection
import ./marks { SetMark }
import ./words

// `lap` is the one that the car is on.
data Line { position: Int, car: Car, lap: Int, gap: Text }
Line is fields.Fields

fn lines() -> List<Line> {
  laps = editor.race.laps()
  if playback.is_finished {
    order = editor.race.order(laps)
    return List.filled_by(order.size, at => {
      gap = if at == 0 {
        "Winner"
      } else {
        words.signed(editor.race.gap_to_leader(order[at], laps))
      }

      Line { position: at + 1, car: order[at], lap: laps, gap }
    })
  }

  List.filled_by(playback.places.size, at => {
    place = playback.places[at]
    gap = if place.is_in_pits {
      "In pits"
    } else if at == 0 {
      "Leader"
    } else {
      words.signed(place.gap)
    }

    Line {
      position: at + 1,
      car: place.car,
      lap: (place.distance.floor() + 1.0).to_int_clamped(editor.race.first_lap(), laps),
      gap,
    }
  })
}

pub view RunningOrder() {
  live columns = [
    data_table.column("position", "Pos", sortable: false),
    data_table.column("car", "Driver", sortable: false),
    data_table.column("tires", "Tires", has_data: false),
    data_table.column("gap", "Gap", sortable: false, numeric: true),
  ]

  live table = data_table.table(lines(), line => line.car.name, @columns)

  <section class="panel order" aria-label="Running order">
    <data_table.Table table={@table} label="Running order" cards={false} class="compact">
      view cell(line, field) {
        match field {
          "position" => "{line.position}"
          "car" => <span
            class="driver"
            class.marked={line.car == selection.car}
            data-team={line.car.team.name}
          >
            {line.car.driver}
          </span>
          "tires" => <Tires car={line.car} lap={line.lap}/>
          else => "{line.gap}"
        }
      }
    </data_table.Table>
  </section>
}

view Tires(car: Car, lap: Int) {
  // At the flag, the last lap is behind them too.
  live age = editor.scenario.tire_age(car, lap) + (if playback.is_finished { 1 } else { 0 })

  <SetMark set={editor.scenario.set_on(car, lap)}/>
  <span class="hint">" {words.age(@age)}"</span>
}
