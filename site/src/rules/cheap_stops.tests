import ./fixtures { Style, example_after, procession, random_scenario, with_caution }

fn press(edit scenario: Scenario) -> Reaction {
  lap = pit_lap(scenario) else panic("the button is disabled")
  bring_in(edit scenario, lap)
}

test "the pit lap is the caution's first that has yet to be run" {
  expect [0, 8, 9, 10, 11, 43].map(laps => pit_lap(example_after(laps)))
    == [9, 9, 10, 11, none, none]
  expect pit_lap(procession(20)) is none
}

test "a car is due from just after the caution until ten laps after the pit lap" {
  // The caution is on laps 5 to 7, and the pit lap is 6.
  (stop, moved_to) = each((4, 4), (5, 5), (6, 6), (7, 7), (8, 6), (16, 6), (17, 17))
  var scenario = with_caution(procession(20), 5, 7).after(:add_stop(:walsh, stop, :h1))
  scenario.apply(:laps_run(5))
  expect press(edit scenario)
    == Reaction { brought_in: if moved_to == stop { [] } else { [:walsh] } }
  expect scenario.stops(:walsh) == [moved_to] and scenario.set_on(:walsh, 20) == :h1
}

test "only the first stop after the caution moves, however near the others are" {
  var scenario = with_caution(procession(20), 5, 7)
  for (lap, set) in [(4, TireSet.s1), (8, :s2), (9, :s3)] {
    scenario.apply(:add_stop(:okafor, lap, set))
  }

  scenario.apply(:laps_run(4))
  expect press(edit scenario).brought_in == [:okafor]
  expect scenario.stints(:okafor).map(it => (it.last, it.set))
    == [(4, TireSet.m1), (5, :s1), (9, :s2), (20, :s3)]
  expect press(edit scenario) == Reaction {}
}

test "a caution that lasts to the flag brings nobody in" {
  var scenario = with_caution(procession(20), each(15, 20), 20).after(:add_stop(:okafor, 14, :h1))
  expect press(edit scenario) == Reaction {}
}

test "a due car stays out if its teammate needs the set, even one that comes in too" {
  giver = each(Car.okafor, :lindqvist)
  (taker, set) = (giver.teammate(), procession(20).set_on(giver, 1))
  var scenario = with_caution(procession(20), 5, 7).after(:add_stop(giver, 8, :h1))
  scenario.apply(:add_stop(taker, 12, set))
  expect press(edit scenario) == Reaction { brought_in: [giver], left_out: [(taker, set)] }
  expect scenario.stops(giver) == [5] and scenario.stops(taker) == [12]
  expect press(edit scenario) == Reaction { left_out: [(taker, set)] }
}

test "a set that came off on the lap before the pit lap is free" {
  var scenario = with_caution(procession(20), 5, 7).after(:add_stop(:okafor, 4, :h1))
  scenario.apply(:add_stop(:lindqvist, 12, :m1))
  expect press(edit scenario) == Reaction { brought_in: [:lindqvist] }
}

test "on a random race, a press moves just the due stops, and another changes nothing" (
  seed: u32,
  start: u8,
  length: u8,
  run: u8,
) {
  plain = random_scenario(seed, each(Style.all))
  first = 1 + Int(start) % plain.laps
  last = min(first + Int(length) % 4, plain.laps)
  before = with_caution(plain, first, last).after(:laps_run(last - 1 - Int(run) % last))
  lap = max(first, before.laps_run() + 1)

  // Each car is judged on the plan as it was, and they're moved from the bottom row up.
  var expected = copy before, due = List<Car>()
  for car in Car.all.reversed() {
    if before.stops(car).any(it => first <= it <= last) { continue }
    stop = before.stops(car).filter(it => last < it <= lap + 10).min() else continue
    due.insert(0, car)
    teammate_has = List.filled_by(stop - lap + 1, at => before.set_on(car.teammate(), lap + at))
    if not teammate_has.has(before.set_on(car, stop + 1)) {
      expected.apply(:move_stop(car, stop, lap))
    }
  }

  var scenario = copy before
  reaction = press(edit scenario)
  expect scenario == expected
  expect reaction.brought_in == due.filter(car => scenario.stops(car) != before.stops(car))
  expect reaction.left_out.map(it => it.0) == due.filter(car => not reaction.brought_in.has(car))
  expect press(edit scenario).brought_in.is_empty() and scenario == expected
}
