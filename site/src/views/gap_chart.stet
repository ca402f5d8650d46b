// Each car's gap to the leader after every lap. The picture's own units are laps and seconds.
// While a split is pointed at, it's the race with that split, and the car's present line too.
import ../editor
import ../preview
import ../rules/field { Car }
import ../rules/race { Race }
import ../selection
import ./axis
import ./caution_row { CautionShade }
import ./scrubber { Playhead }
import ./words

const grid_lines = 4

// The least distance between two cars' labels, as a percentage of the height.
const label_spacing = 6.0

pub view GapChart() {
  live split_car = if preview.is_split and preview.stop is some((car, _)) { car } else { none }
  live present_widest = widest_gap(editor.race)
  live step = grid_step(max(@present_widest, widest_gap(preview.race)))
  live depth = @step * grid_lines

  <div class="timeline-row chart">
    <div class="scale hint">
      for line in 0..=grid_lines {
        <span style.top="{100 * line / grid_lines}%">
          if line == 0 { "Leader" } else { "+{line * @step} s" }
        </span>
      }
    </div>
    <div class="plot">
      <CautionShade/>
      <svg
        viewBox="0 0 {editor.race.laps()} {@depth}"
        preserveAspectRatio="none"
        role="img"
        aria-label="Gaps to the leader, lap by lap"
      >
        for car in Car.all.reversed() key car {
          <polyline
            id="trace-{car.name}"
            data-team={car.team.name}
            class.second={car.seat == :second}
            class.bold={car.is_ours() or car == selection.car}
            points={trace_points(if car == @split_car { editor.race } else { preview.race }, car)}
          />
        }
        if @split_car is some(car) {
          <polyline class="bold if-split" points={trace_points(preview.race, car)}/>
        }
      </svg>
      <Playhead/>
      for lap in axis.numbered_laps() {
        <span class="lap hint" style.left="{axis.percent(lap)}%">{lap}</span>
      }
    </div>
    <ol class="names">
      for (car, top) in label_places(preview.race, @depth) key car {
        <li data-team={car.team.name} class.second={car.seat == :second} style.top="{top}%">
          {car.code}
        </li>
      }
    </ol>
  </div>
}

fn trace_points(race: Race, car: Car) -> Text {
  List
    .filled_by(race.laps() + 1, lap => "{lap},{words.tenths(race.gap_to_leader(car, lap))}")
    .join(" ")
}

fn widest_gap(race: Race) -> Int {
  var widest = 0
  for lap in 0..=race.laps() {
    for car in Car.all { widest = max(widest, race.gap_to_leader(car, lap)) }
  }

  widest
}

// The seconds between grid lines, which are the fewest fives that leave room for every gap.
fn grid_step(widest: Int) -> Int { 5 * max(widest.ceil_div(5000 * grid_lines), 1) }

// Each label is at the end of its line, or as near as it can be without covering another.
fn label_places(race: Race, depth: Int) -> List<(Car, F64)> {
  var places = List<(Car, F64)>(), highest = 0.0
  for at, car in race.order(race.laps()) {
    wanted = F64(race.gap_to_leader(car, race.laps())) / 10.0 / F64(depth)
    lowest = 100.0 - label_spacing * F64(Car.all.size - 1 - at)
    top = min(max(wanted, highest), lowest)
    places.push((car, top))
    highest = top + label_spacing
  }

  places
}

expect [0, 20_000, 20_001, 61_000].map(grid_step) == [5, 5, 10, 20]
