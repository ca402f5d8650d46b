// How far the result can be trusted. Wear is the least certain thing in a scenario, so the race is
// also run with less and more of it.
import ./field { Car, Team }
import ./race { Race }
import ./scenario { Scenario }
import ./simulation
import ./tires { Rubber, TireSet }

pub const doubt_percent = 20

// The most wear that can be entered, which leaves room to try more.
pub const max_planned_wear = tires.max_wear_rate * 100 / (100 + doubt_percent)

pub data Forecast { less_wear: Race, more_wear: Race }

pub fn of(scenario: Scenario) -> Forecast {
  Forecast {
    less_wear: simulation.run(with_wear(scenario, 100 - doubt_percent)),
    more_wear: simulation.run(with_wear(scenario, 100 + doubt_percent)),
  }
}

fn with_wear(take scenario: Scenario, percent: Size) -> Scenario {
  // Every set's wear is scaled, and nothing else is changed.
  claim result.is_same_apart_from_tires(old scenario)
  claim every car: Car {
    every lap in 1..=result.laps { result.set_on(car, lap) == (old scenario).set_on(car, lap) }
  }

  claim every team: Team {
    every set: TireSet {
      spec was = (old scenario).rubber(team, set)
      result.rubber(team, set)
        == Rubber { ..was, wear_rate: min(was.wear_rate * percent / 100, tires.max_wear_rate) }
    }
  }

  for team in Team.all {
    for set in TireSet.all {
      rubber = scenario.rubber(team, set)
      wear_rate = min(rubber.wear_rate * percent / 100, tires.max_wear_rate)
      scenario.apply(:rubber(team, set, Rubber { ..rubber, wear_rate })) catch _ {
        panic("wear can't clash")
      }
    }
  }

  scenario
}
