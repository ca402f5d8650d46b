import ./examples { procession }
import ./scenario { Caution }
import ./simulation

fn rejoin(scenario: Scenario, car: Car, lap: Int) -> Rejoin {
  at_stop(scenario, simulation.run(scenario), car, lap)
}

// Okafor leads, and stops on lap 10. Walsh loses 0.5 s a lap, and Duarte 2 s.
fn stop_from_the_lead() -> Scenario {
  var scenario = procession(20)
  scenario.apply(:deficit(:walsh, 500))
  scenario.apply(:deficit(:duarte, 2000))
  scenario.after(:add_stop(:okafor, 10, :s1))
}

test "a car rejoins between those that are less and more than a stop behind" {
  found = rejoin(stop_from_the_lead(), :okafor, 10)
  expect (found.position_before, found.position) == (1, 9)

  // Okafor is out at 821 s. Walsh went by at 3.2 + 805 s, and Duarte comes at 3.6 + 820 s.
  expect found.ahead == Neighbor {
    car: :walsh,
    lead: 12_800,
    is_ahead: true,
    laps_ahead: 0,
    set: :m1,
    tire_age: 10,
    advantage: 500,
    can_pass: false,
  }

  expect found.behind.map(it => (it.car, it.lead, it.can_pass)) == (Car.duarte, -2600, false)
  expect found.nearby.map(it => it.car) == [:duarte]
  expect found.holdups.is_empty()
}

test "a car that can't pass loses time for the rest of its stint" {
  // On lap 8 Okafor is out at 661 s, 1.4 s behind Duarte, and would gain 2 s on each of 12 laps.
  var scenario = stop_from_the_lead().after(:move_stop(:okafor, 10, 8))
  expect rejoin(scenario, :okafor, 8).ahead.map(it => (it.car, it.lead, it.can_pass))
    == (Car.duarte, 1400, true)
  expect rejoin(scenario, :okafor, 8).holdups.is_empty()

  scenario.conditions.passing_margin = 2100
  expect rejoin(scenario, :okafor, 8).ahead?.can_pass == false
  expect rejoin(scenario, :okafor, 8).holdups == [Holdup { car: :duarte, laps: 12, loss: 23_000 }]
}

test "nobody can pass on a lap under caution, and that isn't counted as traffic" {
  scenario = stop_from_the_lead().after(:move_stop(:okafor, 10, 8))
  found = rejoin(scenario.after(:caution(Caution { first: 9, last: 20 })), :okafor, 8)
  expect found.ahead?.can_pass == false and found.holdups.is_empty()
}

test "a lapped car rejoins among the leaders" {
  var scenario = procession(12)
  for lap, set in [TireSet.s1, :s2, :s1, :s2] { scenario.apply(:add_stop(:duarte, lap + 1, set)) }

  // Duarte is out at 3.6 + 320 + 84 s, and Haddad and Walsh began lap 6 at 402.8 s and 403.2 s.
  found = rejoin(scenario, :duarte, 4)
  expect found.behind is none
  expect found.nearby.map(it => (it.car, it.lead, it.laps_ahead))
    == [(Car.haddad, 4800, 1), (Car.walsh, 4400, 1)]
}

test "a car that's level at the pit exit is judged from the side that it's on" {
  // Okafor is out at 821 s, just as Duarte comes by after ten laps of 81.74 s.
  scenario = procession(20).after(:deficit(:duarte, 1740)).after(:add_stop(:okafor, 10, :s1))
  found = rejoin(scenario, :okafor, 10).behind
  expect found.map(it => (it.car, it.lead, it.is_ahead, it.can_pass))
    == (Car.duarte, 0, false, false)
}
