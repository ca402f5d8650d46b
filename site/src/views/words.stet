// How the page writes times and laps, and explains what was done or refused.
import ../rules/field { Car }
import ../rules/scenario { Refusal }
import ../rules/tires { TireSet }

// Milliseconds as seconds, to the nearest tenth.
pub fn tenths(time: Int) -> Text {
  rounded = (time.abs() + 50) / 100
  "{rounded / 10}.{rounded % 10}"
}

// This one is rounded down, so that a pace that's just short of the margin never seems to reach it.
pub fn hundredths(time: Int) -> Text {
  "{time.abs() / 1000}.{(time.abs() % 1000 / 10).zero_pad(2)}"
}

pub fn seconds(time: Int) -> Text { "{tenths(time)} s" }

// The same with a sign, unless it rounds to nothing.
pub fn signed(time: Int) -> Text {
  sign = if time >= 50 { "+" } else if time <= -50 { "−" } else { "" }
  "{sign}{tenths(time)}"
}

pub fn time_change(loss: Int) -> Text {
  if loss.abs() < 50 { return "in the same time" }
  "{seconds(loss)} {if loss < 0 { "faster" } else { "slower" }}"
}

pub fn age(laps: Int) -> Text {
  if laps == 0 { "new" } else { "{laps.with_noun("lap", "laps")} old" }
}

pub fn lap_range(first: Int, last: Int) -> Text {
  if first == last { "lap {first}" } else { "laps {first}–{last}" }
}

fn listed(items: [Text]) -> Text {
  if items.size <= 2 { return items.join(" and ") }
  "{items[..items.size - 1].join(", ")} and {items[items.size - 1]}"
}

pub fn brought_in(cars: [Car], lap: Int) -> Text {
  names = if cars.is_empty() { "Nobody" } else { listed(cars.map(car => "{car.driver}")) }
  "{names} {if cars.size > 1 { "were" } else { "was" }} brought in on lap {lap}."
}

pub fn left_out(cars: [(Car, TireSet)]) -> Text {
  names = listed(cars.map(((car, set)) => "{car.driver} ({set.label})"))
  "Due but left out, since a teammate still needs the set: {names}."
}

pub fn refusal(refusal: Refusal) -> Text {
  match refusal {
    :clash(:on_teammate(set, lap)) => "{set.label} is on the team's other car on lap {lap}, and needs a lap in the garage between cars."
    :clash(:no_change(set)) => "That would take {set.label} off and put it straight back on."
    :outdated => "The race has just changed, so that wasn't done."
    :too_short(laps) => "The race has to be longer than the {laps} laps that have been run."
    :already_run(lap) => "Lap {lap} has been run, so its stops can't change."
    :already_fitted(set) => "That stint has begun on {set.label}, so its set can't change."
    :cannot_keep(set) =>
      "{set.label} is already on the car, and can't stay on, since a later stop needs it."
    :already_started => "The race has started, so the grid can't change."
  }
}

expect [0, 49, 50, 949, 950, 61_234].map(tenths) == ["0.0", "0.0", "0.1", "0.9", "1.0", "61.2"]
expect [-1250, -49, 0, 400].map(signed) == ["−1.3", "0.0", "0.0", "+0.4"]
expect lap_range(3, 3) == "lap 3" and lap_range(3, 9) == "laps 3–9"
expect [1199, 1200, -50].map(hundredths) == ["1.19", "1.20", "0.05"]
expect brought_in([:okafor, :walsh], 3) == "Okafor and Walsh were brought in on lap 3."
