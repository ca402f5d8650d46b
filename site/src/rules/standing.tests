// A race that's under way: what its laps keep, and the forecast that goes on from them.
import ./example
import ./fixtures { Style, example_after, procession, random_scenario }
import ./race { Race }
import ./scenario { Change, Refusal, Scenario }
import ./simulation
import ./tires { Rubber }

// Each car and its gap, from the leader back.
fn board(race: Race, lap: Int) -> List<(Car, Int)> {
  race.order(lap).map(car => (car, race.gap_to_leader(car, lap)))
}

test "a lap that's run keeps the forecast's gaps, unrounded" {
  expect example_after(24).standing(24).gaps
    == [1400, 16_965, 0, 20_990, 1000, 17_365, 8615, 17_765, 16_565, 16_165]
}

test "raising the laps run changes no position or gap, if teammates are within 80 s" (
  seed: u32,
  choice: u8,
) {
  scenario = random_scenario(seed, each(Style.all))
  laps = scenario.laps_run() + Int(choice) % (scenario.laps - scenario.laps_run())
  (before, after) = (simulation.run(scenario), simulation.run(scenario.after(:laps_run(laps))))
  are_close =
    Car.all.all(car => before.time(car, laps) - before.time(car.teammate(), laps) <= 80_000)

  // The laps that are run keep theirs however far apart the cars are.
  for lap in 0..=(if are_close { scenario.laps } else { laps }) {
    expect board(after, lap) == board(before, lap)
  }
}

test "lowering the laps run goes on from the gaps that the earlier lap kept" {
  typed = example_after(24).after(:gap(:okafor, 4000))
  expect typed.after(:laps_run(25)).standing(25).gap(:okafor) == 4100
  expect typed.after(:laps_run(30)).after(:gap(:okafor, 0)).after(:laps_run(24)) == typed
  expect typed.after(:laps_run(0)) == example.scenario()
}

test "only the differences between gaps matter" {
  var shifted = example_after(24)
  for car in Car.all {
    shifted.apply(:gap(car, shifted.standing(24).gap(car) + 900_000))
  }

  (plain, other) = (simulation.run(example_after(24)), simulation.run(shifted))
  for lap in 0..=44 { expect board(other, lap) == board(plain, lap) }
}

test "equal gaps go to the faster car, then to the grid, and no later edit changes that" {
  var scenario = procession(10).after(:grid_slot(:moreau, 1)).after(:deficit(:okafor, 100))
  scenario.apply(:laps_run(3))
  for car in [Car.okafor, :lindqvist, :moreau] { scenario.apply(:gap(car, 0)) }
  expect simulation.run(scenario).order(3)[..3] == [:moreau, :lindqvist, :okafor]

  race = simulation.run(scenario.after(:deficit(:moreau, 500)))
  expect race.order(3)[..3] == [:moreau, :lindqvist, :okafor]
  expect board(race, 4)[..3] == [(Car.moreau, 0), (Car.lindqvist, 400), (Car.okafor, 800)]
}

test "a stop that's been made holds nobody up, and one that hasn't does" {
  // Lindqvist takes M2 off on lap 4, and Okafor comes in for it on lap 5, long before then.
  plan = procession(10).after(:add_stop(:lindqvist, 4, :h1)).after(:add_stop(:okafor, 5, :m2))
  waits = [3, 4].map(laps => {
    race = simulation.run(plan.after(:laps_run(laps)).after(:gap(:lindqvist, 999_000)))
    race.lap(:okafor, 5).stop?.wait()
  })

  expect waits == [999_000 + 92_000 - 169_000, 0]
}

test "a forecast's gap is kept and saved, though it's too wide to type" {
  slow = procession(78).after(:rubber(:marlin, :m2, Rubber { pace: 0, wear_rate: 500 }))
  late = slow.after(:laps_run(77))
  expect late.standing(77).gap(:duarte) == 3600 + 500 * (76 * 77 / 2)
  expect json.try_decode<Scenario>(json.encode(late)) == late
}

test "there's always a lap left to run, and no gap to type on the grid" {
  expect example_after(each(-1, 44)) fails Refusal.outdated
  expect example_after(0).after(:gap(:okafor, 0)) fails Refusal.outdated
  expect example_after(24).after(:laps(24)) fails Refusal.too_short(24)
  expect simulation.run(example_after(24).after(:laps(25))).laps() == 25
}

test "an old save has no laps run, and one with impossible gaps isn't read" {
  old_save = json.encode(example.scenario()).replace(`"past":[],`, "")
  expect not old_save.contains("past") and json.try_decode<Scenario>(old_save) == example_after(0)

  damaged = json.encode(example_after(24)).replace("[1400,16965,", each("[-1,16965,", "[16965,"))
  expect json.try_decode<Scenario>(damaged) is none
}

test "the grid, the stops that are made and the sets that are fitted can't be changed" {
  scenario = example_after(24)
  expect scenario.after(:move_stop(:okafor, 9, 25)) fails Refusal.already_run(9)
  expect scenario.after(:remove_stop(:okafor, 9)) fails Refusal.already_run(9)
  expect scenario.after(:change_set(:okafor, 26, :h1)) fails Refusal.already_fitted(:m1)
  expect scenario.after(:add_stop(:moreau, 24, :h1)) fails Refusal.already_run(24)
  expect scenario.after(:grid_slot(:okafor, 0)) fails Refusal.already_started
  expect scenario.after(:move_stop(:okafor, 26, 24)) fails Refusal.already_run(24)
  expect scenario.after(:move_stop(:okafor, 26, 25)).stops(:okafor) == [9, 25]
  expect scenario.after(:add_stop(:moreau, 25, :h1)).stops(:moreau) == [9, 25, 31]
}

test "a stop on the last lap that's run has been made, and its set is on" {
  expect example_after(25).after(:change_set(:okafor, 27, :h1)).set_on(:okafor, 27) == :h1
  expect example_after(26).after(:change_set(:okafor, 27, :h1)) fails Refusal.already_fitted(:s2)
  expect example_after(26).after(:move_stop(:okafor, 26, 27)) fails Refusal.already_run(26)
  expect example_after(26).after(:remove_stop(:okafor, 26)) fails Refusal.already_run(26)
}

test "removing a stop keeps the set that's on the car, or is refused" {
  expect example_after(24).after(:remove_stop(:okafor, 26)).set_on(:okafor, 44) == :m1

  // M1 is needed again, by the teammate or by the car's own next stop.
  needed = example.scenario()
    .after(each(Change.change_set(:lindqvist, 35, :m1), :add_stop(:okafor, 40, :m1)))
  for laps in [0, 8] {
    expect needed.after(:laps_run(laps)).after(:remove_stop(:okafor, 26)).set_on(:okafor, 10) == :s2
  }

  for laps in [9, 24] {
    expect needed.after(:laps_run(laps)).after(:remove_stop(:okafor, 26)) fails Refusal.cannot_keep(
      :m1
    )
  }
}
