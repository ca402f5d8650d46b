import ./fixtures { Stage, Style, place_after, procession, random_scenario, stops_to_come }
import ./tires { Rubber }

// Duarte runs alone at the back, on two sets that each wear by 0.1 s a lap.
fn stop_on(lap: Int) -> Scenario {
  var scenario = procession(20)
  scenario.apply(:rubber(:marlin, :m2, Rubber { pace: 0, wear_rate: 100 }))
  scenario.apply(:rubber(:marlin, :h1, Rubber { pace: 0, wear_rate: 100 }))
  scenario.after(:add_stop(:duarte, lap, :h1))
}

test "with two equal sets, the best stop is at half distance" {
  found = alternatives(stop_on(8), :duarte, 8)
  expect found.map(it => it.lap) == [4, 5, 6, 7, 8, 9, 10, 11, 12]

  // Two stints of ten laps each lose 4.5 s to wear, and n laps from there costs 0.1 n² s more.
  fastest = 3600 + 1_600_000 + 21_000 + 9000
  expect found.filter_map(it => it.outcome()).map(it => it.race_time - fastest)
    == [3600, 2500, 1600, 900, 400, 100, 0, 100, 400]
  expect best(found)?.lap == 10
}

test "a lap is ruled out by the ends of the stints, or by the teammate's need for a set" {
  found = alternatives(stop_on(3).after(:add_stop(:walsh, 6, :m2)), :duarte, 3)
  expect found.filter(it => it.verdict == :out_of_reach).map(it => it.lap) == [-1, 0]
  expect found.filter(it => it.verdict is :blocked(_)).map(it => it.lap) == [6, 7]
}

test "a better finish beats a quicker race, and a tie keeps the plan" {
  found = [(-1, 4, 900), (0, 3, 1000), (1, 3, 1000)].map(((shift, finishes, race_time)) => {
    Alternative {
      shift,
      lap: 9 + shift,
      verdict: :possible(Outcome { rejoins: 5, finishes, race_time }),
    }
  })

  expect best(found)?.lap == 9
}

// Moves a stop one lap at a time, as the arrow keys do.
fn nudged(scenario: Scenario, car: Car, stop: Int, to: Int) -> Scenario {
  var moved = scenario, lap = stop
  while lap != to {
    next = if to > lap { lap + 1 } else { lap - 1 }
    moved.apply(:move_stop(car, lap, next))
    lap = next
  }

  moved
}

test "each nearby lap's figures are what happens once the stop is moved there" (
  seed: u32,
  car: Car,
  choice: u8,
) {
  scenario = random_scenario(seed, each(Style.all), stage: each(Stage.all))
  laps = stops_to_come(scenario, car)
  if laps.is_empty() { return }
  at = Int(choice) % laps.size
  (previous, stop, next) = (laps.get(at - 1) else 0, laps[at], laps.get(at + 1) else scenario.laps)
  found = alternatives(scenario, car, stop)
  expect found.map(it => (it.shift, it.lap))
    == List.filled_by(9, step => (step - 4, stop + step - 4))
  for option in found {
    is_run = 1 <= option.lap <= scenario.laps_run()
    expect (option.verdict == :already_run) == is_run
    expect (option.verdict != :out_of_reach) == (is_run or previous < option.lap < next)
    match option.verdict {
      :already_run | :out_of_reach => {}
      :blocked(_) =>
        expect nudged(scenario, car, stop, option.lap) fails Refusal.clash(:on_teammate(_, _))
      :possible(outcome) => {
        race = simulation.run(nudged(scenario, car, stop, option.lap))
        expect outcome == Outcome {
          rejoins: place_after(race, car, option.lap),
          finishes: place_after(race, car, scenario.laps),
          race_time: race.lap(car, scenario.laps).ends,
        }
      }
    }
  }
}

test "a lap that's been run is never best, though it would have been" {
  found = alternatives(stop_on(13).after(:laps_run(10)), :duarte, 13)
  expect found.filter(it => it.verdict == :already_run).map(it => it.lap) == [9, 10]
  expect best(found)?.lap == 11
}
