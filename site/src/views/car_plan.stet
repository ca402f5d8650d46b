// One car's part of the printed plan.
import fields
import extra/data_table
import ../editor
import ../rules/field { Car }
import ../rules/rejoin
import ../rules/setup
import ./marks { SetMark }
import ./words

// A stint, and where the car is once it's over: out of the pits again, or past the flag.
data StintLine {
  laps: Text,
  first_lap: Int,
  ends: Text,
  position: Text,
  ahead: Text,
  behind: Text,
  note: Text,
}

StintLine is fields.Fields

fn stint_lines(car: Car) -> List<StintLine> {
  editor.scenario.stints(car).map(stint => {
    position = editor.race.position(car, stint.last)
    StintLine {
      laps: "{stint.first}–{stint.last}",
      first_lap: stint.first,
      ends: if stint.last == editor.scenario.laps { "Flag" } else { "Pit on {stint.last}" },
      position: "P{position}",
      ahead: gap_to(car, stint.last, position - 1),
      behind: gap_to(car, stint.last, position + 1),
      note: note_on(car, stint.last),
    }
  })
}

fn gap_to(car: Car, lap: Int, position: Int) -> Text {
  other = editor.race.order(lap).get(position - 1) else return "–"
  "{other.code} {words.seconds(editor.race.time(car, lap) - editor.race.time(other, lap))}"
}

fn note_on(car: Car, lap: Int) -> Text {
  if editor.scenario.has_run(lap) { return "Run" }
  if editor.race.lap(car, lap).stop is none { return "" }
  outlook = rejoin.at_stop(editor.scenario, editor.race, car, lap)
  var notes = List<Text>()
  if editor.scenario.is_caution(lap) { notes.push("Under caution.") }
  if outlook.stop.wait() > 0 {
    notes.push("Waits {words.seconds(outlook.stop.wait())} for {car.teammate().code}.")
  }

  if outlook.holdups.first() is some(worst) {
    notes.push("Loses {words.seconds(worst.loss)} behind {worst.car.code}.")
  }

  notes.join(" ")
}

pub view CarPlan(car: Car) {
  live columns = [
    data_table.column("laps", "Laps", sortable: false),
    data_table.column("tires", "Tires", has_data: false),
    data_table.column("ends", "Then", sortable: false),
    data_table.column("position", "Pos", sortable: false),
    data_table.column("ahead", "Ahead", sortable: false),
    data_table.column("behind", "Behind", sortable: false),
    data_table.column("note", "At the stop, and after it", sortable: false, cell_class: "wrap"),
  ]

  live table = data_table.table(
    stint_lines(car),
    line => line.laps,
    @columns,
    query: data_table.Query { page_size: setup.max_laps },
  )

  <section class="car-plan" id="plan-{car.name}">
    <h3>
      "{car.driver} starts P{editor.race.position(car, 0)} and finishes P{editor.race.finish(car)}"
    </h3>
    <div class="strip" aria-hidden="true">
      for stint in editor.scenario.stints(car) key stint.first {
        <span data-compound={stint.set.compound.name} style.flex-grow={stint.laps()}>
          {stint.set.label}
        </span>
      }
    </div>
    <data_table.Table table={@table} label="{car.driver}'s plan" cards={false} class="compact">
      view cell(line, field) {
        if field == "tires" {
          <SetMark set={editor.scenario.set_on(car, line.first_lap)}/>
          " {words.age(editor.scenario.tire_age(car, line.first_lap))}"
        } else {
          "{@table.cell_text(line, field)}"
        }
      }
    </data_table.Table>
  </section>
}
