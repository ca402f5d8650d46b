import ./caution { Caution }
import ./fixtures { Style, procession, random_scenario }
import ./setup { Conditions }
import ./tires

test "a stop costs the lane and the box, and less of the lane under caution" {
  stopping = procession(10).after(:add_stop(:duarte, 3, :h1))
  expect run(stopping).time(:duarte, 10) == 3600 + 800_000 + 21_000

  lap = run(stopping.after(:caution(Caution { first: 3, last: 3 }))).lap(:duarte, 3)
  expect lap.done() - lap.ends == 9000 + 3000
}

test "the teammate who arrives second waits, whichever seat it has" {
  leader = each(Car.okafor, Car.lindqvist)
  var scenario = procession(10).after(:grid_slot(leader, 0))
  scenario.apply(:add_stop(:okafor, 1, :h1))
  scenario.apply(:add_stop(:lindqvist, 1, :h2))
  scenario.apply(:add_stop(:moreau, 1, :h1))
  race = run(scenario)
  expect race.lap(leader, 1).stop
    == Stop { arrives: 89_000, starts: 89_000, leaves: 92_000, rejoins: 101_000 }
  expect race.lap(leader.teammate(), 1).stop
    == Stop { arrives: 89_400, starts: 92_000, leaves: 95_000, rejoins: 104_000 }

  // Another team has its own box.
  expect race.lap(:moreau, 1).stop?.wait() == 0
}

// Lindqvist makes four stops, which take 84 s, and is a lap behind Okafor from then on.
fn lapped_teammate() -> Scenario {
  var scenario = procession(12)
  for lap, set in [tires.TireSet.s1, :s2, :s1, :s2] {
    scenario.apply(:add_stop(:lindqvist, lap + 1, set))
  }

  scenario
}

test "teammates on different laps are served in the order that they arrive" {
  var scenario = lapped_teammate()
  scenario.apply(:conditions(Conditions { stop_time: 2200 }))
  scenario.apply(:add_stop(:lindqvist, 7, :h1))
  scenario.apply(:add_stop(:okafor, 8, :h2))
  race = run(scenario)
  expect race.lap(:okafor, 8).stop?.starts == 649_000
  expect race.lap(:lindqvist, 7).stop?.arrives == 650_200
  expect race.lap(:lindqvist, 7).stop?.starts == 651_200
}

test "a car waits for a set that its lapped teammate is still driving on" {
  var scenario = lapped_teammate()
  scenario.apply(:add_stop(:lindqvist, 7, :h1))
  scenario.apply(:add_stop(:okafor, 8, :s2))
  race = run(scenario)
  expect race.lap(:lindqvist, 7).stop?.leaves == 656_400
  expect race.lap(:okafor, 8).stop
    == Stop { arrives: 649_000, starts: 656_400, leaves: 659_400, rejoins: 668_400 }
}

test "a caution bunches up the field" {
  var scenario = procession(10).after(:add_stop(:duarte, 1, :h1)).after(:add_stop(:duarte, 2, :h2))
  scenario.apply(:caution(Caution { first: 5, last: 7 }))
  race = run(scenario)
  expect [4, 5, 6, 7].map(lap => race.gap_to_leader(:duarte, lap)) == [45_600, 27_600, 9600, 3600]
}

test "a car with the advantage passes one in a train, whoever drives them" {
  (slow, fast) = each((Car.moreau, Car.tanaka), (Car.tanaka, Car.moreau))
  var scenario = procession(10).after(:grid_slot(slow, 2))
  scenario.conditions.passing_margin = 1000
  for car in Car.all { scenario.apply(:deficit(car, 5000)) }
  for (car, deficit) in [(Car.okafor, 1500), (Car.lindqvist, 700), (slow, 1400), (fast, 0)] {
    scenario.apply(:deficit(car, deficit))
  }

  // Lindqvist is stuck behind Okafor, and neither of the others can pass Lindqvist. So they both
  // end the first lap 0.4 s behind that car.
  race = run(scenario)
  expect race.time(slow, 1) == 82_300 and race.time(fast, 1) == 82_300
  expect (race.finish(fast), race.finish(slow)) == (3, 4)
}

// The rest check the brief's rules on whole races, from nothing but the recorded times.

test "every car runs every lap, one after another" (seed: u32) {
  scenario = random_scenario(seed, each(Style.all))
  race = run(scenario)
  for laps in race.cars {
    expect laps.size == scenario.laps
    for at in 1..laps.size { expect laps[at].starts == laps[at - 1].done() }
  }
}

test "a place changes on the circuit only with the speed to pass" (seed: u32) {
  scenario = random_scenario(seed, each(Style.all))
  race = run(scenario)
  for number in 1..=scenario.laps {
    order = race.order(number - 1)
    for place, car in order {
      for ahead in order[..place] {
        if race.lap(car, number).ends > race.lap(ahead, number).ends { continue }
        advantage = scenario.clear_lap(ahead, number) - scenario.clear_lap(car, number)
        expect advantage >= scenario.conditions.passing_margin and not scenario.is_caution(number)
      }
    }
  }
}

// A stint in real time, from when work starts on the car until it leaves the box on other tires.
data Spell { set: tires.TireSet, from: Int, until: Int }

fn spells(scenario: Scenario, race: Race, car: Car) -> List<Spell> {
  scenario.stints(car).map(stint => Spell {
    set: stint.set,
    from: if stint.first == 1 {
      0
    } else {
      race.lap(car, stint.first - 1).stop?.starts else panic("no stop")
    },
    until: race.lap(car, stint.last).stop?.leaves else Int.max_value(),
  })
}

test "at no moment is a set on two cars" (seed: u32) {
  scenario = random_scenario(seed, each(Style.all))
  race = run(scenario)
  for team in Team.all {
    for mine in spells(scenario, race, team.car(:first)) {
      for theirs in spells(scenario, race, team.car(:second)) {
        expect mine.set != theirs.set or mine.until <= theirs.from or theirs.until <= mine.from
      }
    }
  }
}

test "a box serves one car at a time, and the first to come unless it needs the other's set" (
  seed: u32,
) {
  scenario = random_scenario(seed, each(Style.all))
  race = run(scenario)
  for car in Car.all {
    teammate = car.teammate()
    for my_lap in scenario.stops(car) {
      mine = race.lap(car, my_lap).stop else panic("no stop")
      for their_lap in scenario.stops(teammate) {
        theirs = race.lap(teammate, their_lap).stop else panic("no stop")
        if mine.arrives >= theirs.arrives or mine.leaves <= theirs.starts { continue }
        expect theirs.leaves <= mine.starts
        wanted = scenario.set_on(car, my_lap + 1)
        expect scenario.stints(teammate)
          .any(it => it.set == wanted and their_lap <= it.last < my_lap)
      }
    }
  }
}
