import ./fixtures { Style, procession, random_scenario }
import ./simulation
import ./tires { Rubber }

test "a short last stint gets softs, and a long one hards" {
  expect at(Scenario(60), :okafor, 50) == Change.add_stop(:okafor, 50, :s1)
  expect at(Scenario(60), :okafor, 10) == Change.add_stop(:okafor, 10, :h1)
}

test "a fresh set is chosen over one that the teammate will need later" {
  scenario = Scenario(40).after(:add_stop(:lindqvist, 30, :s1)).after(:add_stop(:okafor, 20, :h1))
  expect at(scenario, :okafor, 12) == Change.add_stop(:okafor, 12, :s2)
}

test "a set isn't chosen to save a little wear if the car would have to stand and wait for it" {
  var scenario = procession(12)
  for lap, set in [TireSet.s1, :s2, :s1, :s2] {
    scenario.apply(:add_stop(:lindqvist, lap + 1, set))
  }

  scenario.apply(:add_stop(:lindqvist, 7, :h1))
  for set in TireSet.all.filter(it => it != :s2) {
    scenario.apply(:rubber(:kestrel, set, Rubber { pace: 100, wear_rate: 0 }))
  }

  // S2 would save 0.4 s, but Lindqvist is a lap down and still has it when Okafor comes in.
  change = at(scenario, :okafor, 8) else panic("there's no split")
  expect simulation.run(scenario.after(change)).lap(:okafor, 8).stop?.wait() == 0
}

test "there's no split at the start, at the flag or at a stop" {
  scenario = Scenario(20).after(:add_stop(:okafor, 8, :h1))
  for lap in [0, 8, 20] { expect at(scenario, :okafor, lap) is none }
}

test "there's no split on a lap that's been run" {
  scenario = Scenario(20).after(:laps_run(8))
  expect [1, 8, 9].map(lap => at(scenario, :okafor, lap) is none) == [true, true, false]
}

test "a split that's offered adds just that stop" (seed: u32, car: Car) {
  scenario = random_scenario(seed, each(Style.all))
  for lap in 1..scenario.laps {
    change = at(scenario, car, lap) else continue
    expect scenario.after(change).stops(car) == (scenario.stops(car) + [lap]).sorted()
  }
}

// What both of a team's cars would take for the race on a clear circuit, with whatever they wait in
// the box beyond the one tire change that a queue can cost.
fn team_time(scenario: Scenario, car: Car) -> Int {
  race = simulation.run(scenario)
  var time = 0
  for lap in race.cars[Int(car)] + race.cars[Int(car.teammate())] {
    time += lap.pace
    if lap.stop is some(stop) {
      time += max(stop.starts - stop.arrives - scenario.conditions.stop_time, 0)
    }
  }

  time
}

test "no other free set would save the team time" (seed: u32, car: Car) {
  scenario = random_scenario(seed, each(Style.all))
  for lap in 1..scenario.laps by 3 {
    change = at(scenario, car, lap) else continue
    times = TireSet.all.filter_map(
      set => team_time(scenario.after(:add_stop(car, lap, set)), car) catch _ { none }
    )
    expect team_time(scenario.after(change), car) == times.min()
  }
}
