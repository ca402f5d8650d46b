import ./examples { procession, random_scenario, Style }
import ./scenario { Scenario }
import ./simulation

fn place(scenario: Scenario, car: Car, time: F64) -> Place {
  Replay(simulation.run(scenario)).places(time).first_where(it => it.car == car)
    else panic("no car")
}

test "cars move steadily, from their places on the grid" {
  expect (place(procession(10), :duarte, 0.0).distance + 3.6 / 80.0).abs() < 1e-9
  expect place(procession(10), :duarte, 0.0).gap == 3600
  expect (place(procession(10), :duarte, 203_600.0).distance - 2.5).abs() < 1e-9
  expect place(procession(10), :duarte, 203_600.0).gap == 3600
}

test "the second teammate stands behind the box until the first has left" {
  scenario = procession(10).after(:add_stop(:okafor, 1, :h1)).after(:add_stop(:lindqvist, 1, :h2))
  expect place(scenario, :okafor, 91_000.0).distance == 1.0
  expect place(scenario, :lindqvist, 91_000.0).distance < 1.0
  expect place(scenario, :lindqvist, 94_000.0).distance == 1.0
  expect [75_000.0, 76_000.0, 105_000.0, 106_000.0].map(
    time => place(scenario, :okafor, time).is_in_pits
  ) == [false, true, true, false]
}

test "no car ever goes backward, and the gaps grow down the order" (seed: u32) {
  scenario = random_scenario(seed, each(Style.all))
  replay = Replay(simulation.run(scenario))
  var reached = List.filled(Car.all.size, -1.0)
  for step in 0..=scenario.laps * 10 {
    time = replay.time_after(F64(step) / 10.0)
    expect (replay.laps_at(time) - F64(step) / 10.0).abs() < 1e-9
    places = replay.places(time)
    for at, place in places {
      expect place.distance >= reached[Int(place.car)]
      expect at == 0 or place.gap >= places[at - 1].gap
      reached[Int(place.car)] = place.distance
    }
  }
}
