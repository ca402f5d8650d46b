// Scenarios for the tests of several modules.
import random
import ./field { Car, Team }
import ./scenario { Caution, Conditions, Scenario }
import ./tires { Rubber, TireSet }

// Ten equal cars on tires that cost nothing, so that they lap in 80 s, 0.4 s apart, in the order of
// `Car.all`. A stop costs 21 s.
pub fn procession(laps: scenario.RaceLaps) -> Scenario {
  var scenario = Scenario(laps)
  for team in Team.all {
    for set in TireSet.all {
      scenario.apply(:rubber(team, set, Rubber { pace: 0, wear_rate: 0 }))
    }
  }

  scenario
}

// Any scenario that someone could make, in a short race so that stops often meet.
pub fn random_scenario(seed: u32) -> Scenario {
  var rng = random.new(seed), scenario = Scenario(16)
  conditions = Conditions {
    passing_margin: rng.below(4) * 500,
    lane_loss: 10_000 + rng.below(25_001),
    stop_time: 2000 + rng.below(10_001),
  }

  scenario.apply(:conditions(conditions))
  first = 1 + rng.below(16)
  if rng.below(2) == 0 {
    scenario.apply(:caution(Caution { first, last: first + rng.below(4) }))
  }

  for car in Car.all {
    scenario.apply(:deficit(car, rng.below(4) * 500))
    scenario.apply(:grid_slot(car, rng.below(10)))
    for _ in 0..[1, 3, 30][rng.below(3)] {
      (lap, set) = (1 + rng.below(15), TireSet.all[rng.below(8)])
      if not scenario.stops(car).has(lap) {
        scenario.apply(:add_stop(car, lap, set)) catch _ {}
      }
    }
  }

  scenario
}
