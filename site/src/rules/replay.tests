import ./fixtures { Stage, Style, order_after, procession, random_scenario }
import ./scenario { Scenario }
import ./simulation

fn place(scenario: Scenario, car: Car, time: F64) -> Place {
  Replay(simulation.run(scenario)).places(time).first_where(it => it.car == car)
    else panic("no car")
}

test "cars move steadily, from their places on the grid" {
  expect (place(procession(10), :duarte, 0.0).distance + 3.6 / 80.0).abs() < 1e-9
  expect place(procession(10), :duarte, 0.0).gap == 3600
  expect (place(procession(10), :duarte, 203_600.0).distance - 2.5).abs() < 1e-9
  expect place(procession(10), :duarte, 203_600.0).gap == 3600
}

test "the second teammate stands behind the box until the first has left" {
  scenario = procession(10).after(:add_stop(:okafor, 1, :h1)).after(:add_stop(:lindqvist, 1, :h2))
  expect place(scenario, :okafor, 91_000.0).distance == 1.0
  expect place(scenario, :lindqvist, 91_000.0).distance < 1.0
  expect place(scenario, :lindqvist, 94_000.0).distance == 1.0
  expect [75_000.0, 76_000.0, 105_000.0, 106_000.0].map(
    time => place(scenario, :okafor, time).is_in_pits
  ) == [false, true, true, false]
}

test "no car ever goes backward, and the gaps grow down the order" (seed: u32) {
  scenario = random_scenario(seed, each(Style.all), stage: each(Stage.all))
  replay = Replay(simulation.run(scenario))

  // No car starts a whole lap behind the grid, but a gap can be any number of laps.
  var reached = List.filled(Car.all.size, if scenario.laps_run() == 0 { -1.0 } else { -1e9 })
  for step in scenario.laps_run() * 10..=scenario.laps * 10 {
    time = replay.time_after(F64(step) / 10.0)
    expect (replay.laps_at(time) - F64(step) / 10.0).abs() < 1e-9
    places = replay.places(time)
    for at, place in places {
      expect place.distance >= reached[Int(place.car)]
      expect at == 0 or place.gap >= places[at - 1].gap
      reached[Int(place.car)] = place.distance
    }
  }
}

test "a race that's under way begins in the order of its gaps, 80 s to the lap" (seed: u32) {
  scenario = random_scenario(seed, each(Style.all), stage: :under_way)
  (race, laps_run) = (simulation.run(scenario), scenario.laps_run())
  (replay, kept) = (Replay(race), scenario.standing(laps_run))
  places = replay.places(replay.time_after(F64(laps_run)))
  expect places.map(it => it.car) == order_after(race, laps_run)
  for place in places {
    expect place.gap == kept.gap(place.car) - kept.gap(places[0].car) and not place.is_in_pits
    expect (place.distance - (F64(laps_run) - F64(place.gap) / 80_000.0)).abs() < 1e-9
  }
}

test "each car is at the line as it ends a lap, or in its box as its stop ends" (
  seed: u32,
  car: Car,
) {
  race = simulation.run(random_scenario(seed, each(Style.all), stage: each(Stage.all)))
  replay = Replay(race)
  for number in race.first_lap()..=race.laps() {
    lap = race.lap(car, number)
    found = replay.places(F64(lap.stop?.leaves else lap.ends)).first_where(it => it.car == car)
    expect found.map(it => ((it.distance - F64(number)).abs() < 1e-9, it.is_in_pits))
      == (true, lap.stop is not none)
  }
}
