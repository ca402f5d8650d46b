import ./fixtures { Style, random_scenario }
import ./race { Lap }
import ./rejoin
import ./simulation

test "a lap is slowed by the car, the set's pace and all the laps that the set has done" {
  var scenario = Scenario(20)
  scenario.apply(:deficit(:lindqvist, 300))
  scenario.apply(:rubber(:kestrel, :m1, Rubber { pace: 400, wear_rate: 50, used_laps: 2 }))
  scenario.apply(:add_stop(:okafor, 6, :h1))
  scenario.apply(:add_stop(:lindqvist, 10, :m1))

  // M1 did two laps before the race, six with Okafor and one with Lindqvist.
  expect scenario.tire_age(:lindqvist, 12) == 9
  expect scenario.clear_lap(:lindqvist, 12) == 80_000 + 300 + 400 + 9 * 50

  // Another team's M1 is another set.
  expect scenario.clear_lap(:moreau, 12) == 80_000 + 500 + 11 * 65
}

test "only teammates compete for a set" {
  scenario = Scenario(20)
  expect scenario.after(:add_stop(:okafor, 6, :m2)) fails Refusal.clash(:on_teammate(:m2, 6))
  both = scenario.after(:add_stop(:okafor, 6, :h1)).after(:add_stop(:moreau, 6, :h1))
  expect both.stops(:moreau) == [6]
}

test "a caution is kept inside a race that gets shorter" {
  scenario = Scenario(30).after(:caution(Caution { first: 20, last: 23 }))
  expect [19, 20, 23, 24].map(lap => scenario.is_caution(lap)) == [false, true, true, false]
  expect scenario.after(:laps(12)).caution == Caution { first: 9, last: 12 }
}

test "a car moves up or down the grid, and the others keep their order" {
  expect Scenario(10).after(:grid_slot(:tanaka, 0)).grid[..4]
    == [:tanaka, :okafor, :lindqvist, :moreau]
  expect Scenario(10).after(:grid_slot(:okafor, 2)).grid[..4]
    == [:lindqvist, :moreau, :okafor, :tanaka]
}

test "a saved scenario is read only if its plans are as long as its race" {
  saved = json.encode(Scenario(20))
  expect json.try_decode<Scenario>(saved) == Scenario(20)
  expect json.try_decode<Scenario>(saved.replace(`"laps":20`, `"laps":21`)) is none
}

fn opposite(car: Car) -> Car { Car.all.reversed()[Int(car)] }

// The same race with the timeline upside down: each car has its opposite's plan, figures and slot.
fn upside_down(scenario: Scenario) -> Scenario {
  plans = scenario.plans.reversed().map(plan => {
    saved = json.encode(plan)
    json.decode<Plan>(saved.replace("first", "?").replace("second", "first").replace("?", "second"))
  })

  Scenario {
    ..scenario,
    grid: scenario.grid.map(opposite),
    plans,
    deficits: scenario.deficits.reversed(),
    racks: scenario.racks.reversed(),
  }
}

test "no time or place depends on a car's name, or on its row of the timeline" (seed: u32) {
  scenario = random_scenario(seed, each(Style.all))
  renamed = upside_down(scenario)
  (race, other) = (simulation.run(scenario), simulation.run(renamed))
  for number in 1..=scenario.laps {
    expect other.order(number) == race.order(number).map(opposite)
    for car in Car.all {
      lap = race.lap(car, number)
      expect other.lap(opposite(car), number) == Lap { ..lap, held_by: lap.held_by.map(opposite) }
    }
  }

  for car in Car.all {
    for lap in scenario.stops(car) {
      mine = rejoin.at_stop(scenario, race, car, lap)
      theirs = rejoin.at_stop(renamed, other, opposite(car), lap)
      expect theirs.position_before == mine.position_before
      expect theirs.nearby.map(it => (opposite(it.car), it.is_ahead, it.can_pass))
        == mine.nearby.map(it => (it.car, it.is_ahead, it.can_pass))
    }
  }
}
