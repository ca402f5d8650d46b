// Scenarios for the tests of several modules, and plain models of a race's order to check against.
import random
import ./caution { Caution }
import ./example
import ./field { Car, Team }
import ./race { Race }
import ./scenario { Scenario }
import ./setup {
  Conditions, RaceLaps, max_deficit, max_lane_loss, max_laps, max_passing_margin, max_stop_time,
  min_lane_loss, min_laps, min_stop_time,
}
import ./standing { max_typed_gap }
import ./tires { Rubber, TireSet }

// The example race, once this many laps have been run.
pub fn example_after(laps: Int) -> Scenario { example.scenario().after(:laps_run(laps)) }

pub fn with_caution(scenario: Scenario, first: Int, last: Int) -> Scenario {
  scenario.after(:caution(Caution { first, last }))
}

// Ten equal cars on tires that cost nothing, so that they lap in 80 s, 0.4 s apart, in the order of
// `Car.all`. A stop costs 21 s.
pub fn procession(laps: RaceLaps) -> Scenario {
  var scenario = Scenario(laps)
  for team in Team.all {
    for set in TireSet.all {
      scenario.apply(:rubber(team, set, Rubber { pace: 0, wear_rate: 0 }))
    }
  }

  scenario
}

// A `crowded` race is short and on stock tires, so that stops often meet. A `level` one has so few
// different figures that cars are often in a dead heat. A `varied` one has any figures at all.
pub type Style = crowded | level | varied

pub type Stage = on_the_grid | under_way

// A scenario that someone could make. If it's under way, gaps have been typed, once or twice, and
// a pace and the caution may have changed since.
pub fn random_scenario(seed: u32, style: Style, stage: Stage = :on_the_grid) -> Scenario {
  var scenario = random_start(seed, style), rng = random.new(~seed)
  if stage == :on_the_grid { return scenario }
  laps_run = figure(edit rng, 1, scenario.laps - 1)
  for laps in [figure(edit rng, 1, laps_run), laps_run] {
    scenario.apply(:laps_run(laps))
    type_gaps(edit scenario, edit rng)
  }

  scenario.apply(:deficit(Car.all[rng.below(10)], rng.below(4) * 400))
  if rng.below(2) == 0 {
    scenario.apply(:caution(Caution { first: laps_run + 1, last: laps_run + 1 + rng.below(3) }))
  }

  scenario
}

fn random_start(seed: u32, style: Style) -> Scenario {
  var rng = random.new(seed)
  var scenario = match style {
    :crowded => crowded_setup(edit rng)
    :level => level_setup(edit rng)
    :varied => varied_setup(edit rng)
  }

  for car in Car.all {
    scenario.apply(:grid_slot(car, rng.below(10)))
    scenario.apply(:change_set(car, 1, TireSet.all[rng.below(8)])) catch _ {}
    for _ in 0..[1, 3, 30][rng.below(3)] {
      (lap, set) = (1 + rng.below(scenario.laps - 1), TireSet.all[rng.below(8)])
      if not scenario.stops(car).has(lap) {
        scenario.apply(:add_stop(car, lap, set)) catch _ {}
      }
    }
  }

  scenario
}

// They're either left as forecast, or full of dead heats, or within a lap, or up to the limit.
fn type_gaps(edit scenario: Scenario, edit rng: random.Rng) {
  (steps, step) = [(0, 0), (3, 400), (60_000, 1), (max_typed_gap, 1)][rng.below(4)]
  for car in Car.all {
    if steps > 0 and rng.below(4) > 0 {
      scenario.apply(:gap(car, step * figure(edit rng, 0, steps)))
    }
  }
}

// The stops that a car has yet to make.
pub fn stops_to_come(scenario: Scenario, car: Car) -> List<Int> {
  scenario.stops(car).filter(lap => lap > scenario.laps_run())
}

fn crowded_setup(edit rng: random.Rng) -> Scenario {
  var scenario = Scenario(16)
  scenario.conditions = Conditions {
    passing_margin: rng.below(4) * 500,
    lane_loss: 10_000 + rng.below(25_001),
    stop_time: 2000 + rng.below(10_001),
  }

  scenario.apply(:caution(random_caution(edit rng, 16, 4)))
  for car in Car.all { scenario.apply(:deficit(car, rng.below(4) * 500)) }
  scenario
}

// Every time is a multiple of the 0.4 s between cars on the grid.
fn level_setup(edit rng: random.Rng) -> Scenario {
  var scenario = procession(10)
  scenario.conditions = Conditions {
    passing_margin: rng.below(3) * 400,
    lane_loss: 11_200,
    stop_time: 2000,
  }

  scenario.apply(:caution(random_caution(edit rng, 10, 2)))
  for car in Car.all { scenario.apply(:deficit(car, rng.below(4) * 400)) }
  scenario
}

fn varied_setup(edit rng: random.Rng) -> Scenario {
  laps = figure(edit rng, min_laps, max_laps)
  var scenario = Scenario(laps)
  scenario.conditions = Conditions {
    passing_margin: figure(edit rng, 0, max_passing_margin),
    lane_loss: figure(edit rng, min_lane_loss, max_lane_loss),
    stop_time: figure(edit rng, min_stop_time, max_stop_time),
  }

  scenario.apply(:caution(random_caution(edit rng, laps, laps)))
  for car in Car.all {
    scenario.apply(:deficit(car, figure(edit rng, 0, max_deficit)))
  }

  for team in Team.all {
    for set in TireSet.all {
      scenario.apply(:rubber(team, set, Rubber {
        pace: figure(edit rng, 0, tires.max_pace),
        wear_rate: figure(edit rng, 0, tires.max_wear_rate),
        used_laps: figure(edit rng, 0, tires.max_used_laps),
      }))
    }
  }

  scenario
}

fn random_caution(edit rng: random.Rng, laps: Int, longest: Int) -> Caution? {
  if rng.below(2) == 0 { return none }
  first = 1 + rng.below(laps)
  Caution { first, last: first + rng.below(longest) }
}

// A third of these are one of the limits.
fn figure(edit rng: random.Rng, low: Int, high: Int) -> Int {
  match rng.below(6) {
    0 => low
    1 => high
    else => low + rng.below(high - low + 1)
  }
}

// What settles a dead heat after a lap: the lesser pace on it, and then the better grid slot.
pub fn tie_break(race: Race, car: Car, lap: Int) -> (Int, Int) {
  pace = race.past.get(lap - 1)?.pace(car) else race.lap(car, lap).pace
  (pace, race.grid_times[Int(car)])
}

// When a car is done with a lap and its stop, or the gap that was kept if the lap has been run.
pub fn time_after(race: Race, car: Car, lap: Int) -> Int {
  race.past.get(lap - 1)?.gap(car) else race.lap(car, lap).done()
}

// The order after a lap, from nothing but the recorded times.
pub fn order_after(race: Race, lap: Int) -> List<Car> {
  Car.all.sorted_by(car => (time_after(race, car, lap), tie_break(race, car, lap)))
}

pub fn place_after(race: Race, car: Car, lap: Int) -> Int {
  1 + (order_after(race, lap).find(car) else panic("no such car"))
}
