import ./caution { Caution }
import ./fixtures { Stage, Style, procession, random_scenario, stops_to_come, tie_break }
import ./simulation

fn rejoin(scenario: Scenario, car: Car, lap: Int) -> Rejoin {
  at_stop(scenario, simulation.run(scenario), car, lap)
}

// Okafor leads, and stops on lap 10. Walsh loses 0.5 s a lap, and Duarte 2 s.
fn stop_from_the_lead() -> Scenario {
  var scenario = procession(20)
  scenario.apply(:deficit(:walsh, 500))
  scenario.apply(:deficit(:duarte, 2000))
  scenario.after(:add_stop(:okafor, 10, :s1))
}

test "a car rejoins between those that are less and more than a stop behind" {
  found = rejoin(stop_from_the_lead(), :okafor, 10)
  expect (found.position_before, found.position) == (1, 9)

  // Okafor is out at 821 s. Walsh went by at 3.2 + 805 s, and Duarte comes at 3.6 + 820 s.
  expect found.ahead == Neighbor {
    car: :walsh,
    lead: 12_800,
    is_ahead: true,
    laps_ahead: 0,
    set: :m1,
    tire_age: 10,
    advantage: 500,
    can_pass: false,
  }

  expect found.behind.map(it => (it.car, it.lead, it.can_pass)) == (Car.duarte, -2600, false)
  expect found.nearby.map(it => it.car) == [:duarte]
  expect found.holdups.is_empty()
}

test "a car that can't pass loses time for the rest of its stint" {
  // On lap 8 Okafor is out at 661 s, 1.4 s behind Duarte, and would gain 2 s on each of 12 laps.
  var scenario = stop_from_the_lead().after(:move_stop(:okafor, 10, 8))
  expect rejoin(scenario, :okafor, 8).ahead.map(it => (it.car, it.lead, it.can_pass))
    == (Car.duarte, 1400, true)
  expect rejoin(scenario, :okafor, 8).holdups.is_empty()

  scenario.conditions.passing_margin = 2100
  expect rejoin(scenario, :okafor, 8).ahead?.can_pass == false
  expect rejoin(scenario, :okafor, 8).holdups == [Holdup { car: :duarte, laps: 12, loss: 23_000 }]
}

test "nobody can pass on a lap under caution, and that isn't counted as traffic" {
  scenario = stop_from_the_lead().after(:move_stop(:okafor, 10, 8))
  found = rejoin(scenario.after(:caution(Caution { first: 9, last: 20 })), :okafor, 8)
  expect found.ahead?.can_pass == false and found.holdups.is_empty()
}

test "a lapped car rejoins among the leaders" {
  var scenario = procession(12)
  for lap, set in [TireSet.s1, :s2, :s1, :s2] { scenario.apply(:add_stop(:duarte, lap + 1, set)) }

  // Duarte is out at 3.6 + 320 + 84 s, and Haddad and Walsh began lap 6 at 402.8 s and 403.2 s.
  found = rejoin(scenario, :duarte, 4)
  expect found.behind is none
  expect found.nearby.map(it => (it.car, it.lead, it.laps_ahead))
    == [(Car.haddad, 4800, 1), (Car.walsh, 4400, 1)]
}

test "a car that's level at the pit exit is judged from the side that it's on" {
  // Okafor is out at 821 s, just as Duarte comes by after ten laps of 81.74 s.
  scenario = procession(20).after(:deficit(:duarte, 1740)).after(:add_stop(:okafor, 10, :s1))
  found = rejoin(scenario, :okafor, 10).behind
  expect found.map(it => (it.car, it.lead, it.is_ahead, it.can_pass))
    == (Car.duarte, 0, false, false)
}

test "of two cars that reach the pit lane together, the faster is ahead" {
  // Lindqvist starts 0.4 s behind, and is just that much faster.
  var scenario = procession(20).after(:deficit(:okafor, 400))
  scenario.conditions.passing_margin = 400
  scenario.apply(:add_stop(:okafor, 1, :h1))
  scenario.apply(:add_stop(:lindqvist, 1, :h2))
  (first, second) = (rejoin(scenario, :lindqvist, 1), rejoin(scenario, :okafor, 1))
  expect first.stop.arrives == second.stop.arrives
  expect (first.position_before, first.stop.wait()) == (1, 0)
  expect (second.position_before, second.stop.wait()) == (2, 3000)
}

// The rest check every stop to come in a race made at random against that race's recorded times.

// The cars by a time of theirs after a lap.
fn ranked(race: Race, lap: Int, time_of: fn(Car) -> Int) -> List<Car> {
  Car.all.sorted_by(car => (time_of(car), tie_break(race, car, lap)))
}

test "the places before and after a stop, and the cars next to it, are the race's" (seed: u32) {
  scenario = random_scenario(seed, each(Style.all), stage: each(Stage.all))
  race = simulation.run(scenario)
  for car in Car.all {
    for lap in stops_to_come(scenario, car) {
      found = at_stop(scenario, race, car, lap)
      expect ranked(race, lap, it => race.lap(it, lap).ends)[found.position_before - 1] == car
      order = ranked(race, lap, it => race.lap(it, lap + 1).starts)
      expect order[found.position - 1] == car
      expect found.ahead?.car == order.get(found.position - 2) and found.ahead?.is_ahead != false
      expect found.behind?.car == order.get(found.position) and found.behind?.is_ahead != true
    }
  }
}

test "a neighbor has the gap, tires and pace that are shown, and passes only if it's said to be able" (
  seed: u32,
) {
  scenario = random_scenario(seed, each(Style.all), stage: each(Stage.all))
  race = simulation.run(scenario)
  for car in Car.all {
    for lap in stops_to_come(scenario, car) {
      found = at_stop(scenario, race, car, lap)
      mine = race.lap(car, lap + 1)
      for other in [found.ahead, found.behind].filter_map(it => it) {
        theirs = race.lap(other.car, lap + 1)
        expect other.lead == found.stop.rejoins - theirs.starts and other.laps_ahead == 0
        expect other.set == scenario.set_on(other.car, lap + 1)
        expect other.tire_age == scenario.tire_age(other.car, lap + 1)
        expect other.advantage
          == scenario.clear_lap(other.car, lap + 1) - scenario.clear_lap(car, lap + 1)

        (leader, chaser) = if other.is_ahead { (theirs, mine) } else { (mine, theirs) }
        is_fast_enough = leader.pace - chaser.pace >= scenario.conditions.passing_margin
        expect other.can_pass == (is_fast_enough and not scenario.is_caution(lap + 1))
        expect other.can_pass or chaser.ends > leader.ends
      }
    }
  }
}

test "the road has every car that begins a lap within five seconds, and no other" (seed: u32) {
  scenario = random_scenario(seed, each(Style.all), stage: each(Stage.all))
  race = simulation.run(scenario)
  for car in Car.all {
    for lap in stops_to_come(scenario, car) {
      var expected = List<(Int, Car, Int, TireSet)>()
      for other in Car.all.filter(it => it != car) {
        for number in max(race.first_lap(), 2)..=scenario.laps {
          lead = race.lap(car, lap + 1).starts - race.lap(other, number).starts
          if lead.abs() <= 5000 {
            expected.push((lead, other, number - (lap + 1), scenario.set_on(other, number)))
          }
        }
      }

      expect at_stop(scenario, race, car, lap).nearby
          .map(it => (it.lead, it.car, it.laps_ahead, it.set))
        == expected.sorted_by(it => (-it.0, tie_break(race, it.1, lap + it.2)))
    }
  }
}

test "the holdups are all the time that the new stint loses under green, worst first" (seed: u32) {
  scenario = random_scenario(seed, each(Style.all), stage: each(Stage.all))
  race = simulation.run(scenario)
  for car in Car.all {
    for stint in scenario.stints(car).filter(it => it.first > race.first_lap()) {
      numbers = List.filled_by(stint.laps(), at => stint.first + at)
      slowed = numbers
        .filter(it => not scenario.is_caution(it))
        .map(it => race.lap(car, it))
        .filter(lap => lap.ends - lap.starts > lap.pace)
      found = at_stop(scenario, race, car, stint.first - 1).holdups
      expect found.sum(it => it.laps) == slowed.size
      expect found.map(it => it.loss) == found.map(it => it.loss).sorted().reversed()
      for holdup in found {
        behind_it = slowed.filter(lap => lap.held_by == holdup.car)
        expect holdup.laps == behind_it.size
          and holdup.loss == behind_it.sum(lap => lap.ends - lap.starts - lap.pace)
      }
    }
  }
}
