// The rules of a race, written from nothing but its scenario and its recorded times. The claims of
// `simulation.run` say that every race obeys them. Each rule covers the laps that have been run, so
// it can also be asked of a race that's under way.
import ./field { Car }
import ./race { Race }
import ./scenario { Scenario }

// Every car runs the whole distance, and stops on just the laps that its plan says.
pub spec fn is_complete(scenario: Scenario, race: Race) -> Bool {
  every car: Car {
    race.laps_run(car) == scenario.laps and every lap in 1..=scenario.laps {
      (race.lap(car, lap).stop is not none) == scenario.plan(car.team).stops_on(car.seat, lap)
    }
  }
}

// The cars start 0.4 s apart, in the order of the grid.
pub spec fn starts_from_the_grid(scenario: Scenario, race: Race) -> Bool {
  every slot, car in scenario.grid {
    race.laps_run(car) == 0 or race.lap(car, 1).starts == 400 * slot
  }
}

// A lap begins as the one before it, and any stop, is over.
pub spec fn has_no_gaps(race: Race) -> Bool {
  every car: Car {
    every lap in 2..=race.laps_run(car) {
      race.lap(car, lap).starts == race.lap(car, lap - 1).done()
    }
  }
}

// Each lap has the pace of that car on that set at that age, and is never any quicker.
pub spec fn pays_for_wear(scenario: Scenario, race: Race) -> Bool {
  every car: Car {
    every number in 1..=min(race.laps_run(car), scenario.laps) {
      spec lap = race.lap(car, number)
      lap.pace == scenario.clear_lap(car, number) and lap.ends >= lap.starts + lap.pace
    }
  }
}

// A stop costs the pit lane, or half of that under caution, with the box halfway along it. The car
// stands there for any wait, and then for the whole tire change.
pub spec fn pays_for_stops(scenario: Scenario, race: Race) -> Bool {
  every car: Car {
    every lap in 1..=race.laps_run(car) {
      spec lane = lane_time(scenario, lap)
      if race.lap(car, lap).stop is some(stop) {
        stop.arrives == race.lap(car, lap).ends + lane / 2
          and stop.starts >= stop.arrives
          and stop.leaves == stop.starts + scenario.conditions.stop_time
          and stop.rejoins == stop.leaves + lane - lane / 2
      }
    }
  }
}

pub spec fn lane_time(scenario: Scenario, lap: Int) -> Int {
  if scenario.is_caution(lap) {
    scenario.conditions.lane_loss / 2
  } else {
    scenario.conditions.lane_loss
  }
}
