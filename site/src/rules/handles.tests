import ./fixtures { Style, random_scenario }

test "a stop slides no further than the next stop, or the teammate's need for its set" {
  var scenario = Scenario(20).after(:add_stop(:okafor, 5, :h1)).after(:add_stop(:okafor, 15, :s1))
  expect slide(scenario, :stop(:okafor, 5), 30) == Slide { change: :move_stop(:okafor, 5, 14) }
  expect slide(scenario, :stop(:okafor, 5), -30) == Slide { change: :move_stop(:okafor, 5, 1) }
  scenario.apply(:add_stop(:lindqvist, 10, :m1))
  expect slide(scenario, :stop(:okafor, 5), 30)
    == Slide { change: :move_stop(:okafor, 5, 9), blocked_by: :clash(:on_teammate(:m1, 11)) }
}

fn caution_after(handle: Handle, laps: Int) -> (Int, Int)? {
  scenario = Scenario(20).after(:caution(Caution { first: 8, last: 10 }))
  caution = try scenario.after((try slide(scenario, handle, laps)).change).caution
  (caution.first, caution.last)
}

expect [-30, 2, 30].map(laps => caution_after(:caution, laps)) == [(1, 3), (10, 12), (18, 20)]
expect [-30, 1, 30].map(laps => caution_after(:caution_start, laps)) == [(1, 10), (9, 10), (10, 10)]
expect [-30, 1, 30].map(laps => caution_after(:caution_end, laps)) == [(8, 8), (8, 11), (8, 20)]

expect slide(Scenario(20), :caution, 1) is none
expect slide(Scenario(20), :stop(:okafor, 5), 1) is none

test "a stop slides as far as it can toward where it's pulled, and no further" (
  seed: u32,
  car: Car,
  pull: i8,
) {
  scenario = random_scenario(seed, each(Style.all))
  laps = scenario.stops(car)
  step = if pull < 0 { -1 } else { 1 }
  for from in laps {
    var to = from, blocked_by: Refusal? = none
    while to != from + pull and 1 <= to + step < scenario.laps and not laps.has(to + step) {
      _ = scenario.after(:move_stop(car, from, to + step)) catch refusal {
        blocked_by = refusal
        break
      }

      to += step
    }

    expect slide(scenario, :stop(car, from), pull)
      == Slide { change: :move_stop(car, from, to), blocked_by }
  }
}

test "a stop slides no earlier than the next lap to run, and not at all once it's been made" {
  scenario = Scenario(20).after(:add_stop(:okafor, 12, :h1))
  expect slide(scenario.after(:laps_run(8)), :stop(:okafor, 12), -30)
    == Slide { change: :move_stop(:okafor, 12, 9), blocked_by: :already_run(8) }
  expect slide(scenario.after(:laps_run(12)), :stop(:okafor, 12), each(-3, 3))
    == Slide { change: :move_stop(:okafor, 12, 12), blocked_by: :already_run(12) }
}
