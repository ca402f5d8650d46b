import ./examples { random_scenario, Style }

test "a short last stint gets softs, and a long one hards" {
  expect at(Scenario(60), :okafor, 50) == Change.add_stop(:okafor, 50, :s1)
  expect at(Scenario(60), :okafor, 10) == Change.add_stop(:okafor, 10, :h1)
}

test "a fresh set is chosen over one that the teammate will need later" {
  scenario = Scenario(40).after(:add_stop(:lindqvist, 30, :s1)).after(:add_stop(:okafor, 20, :h1))
  expect at(scenario, :okafor, 12) == Change.add_stop(:okafor, 12, :s2)
}

test "there's no split at the start, at the flag or at a stop" {
  scenario = Scenario(20).after(:add_stop(:okafor, 8, :h1))
  for lap in [0, 8, 20] { expect at(scenario, :okafor, lap) is none }
}

test "a split that's offered adds just that stop" (seed: u32, car: Car) {
  scenario = random_scenario(seed, each(Style.all))
  for lap in 1..scenario.laps {
    change = at(scenario, car, lap) else continue
    expect scenario.after(change).stops(car) == (scenario.stops(car) + [lap]).sorted()
  }
}
