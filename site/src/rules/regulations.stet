// The rules of a race, written from nothing but its scenario and its recorded times. The claims of
// `simulation.run` say that every race obeys them. Each rule covers the forecast's laps as far as
// they've been begun, so it can also be asked partway through the simulation.
import ./field { Car }
import ./plan { Stint }
import ./race { Race, Stop }
import ./scenario { Scenario }
import ./traffic

// Every car runs the whole distance, and stops on just the laps that its plan says.
pub spec fn is_complete(scenario: Scenario, race: Race) -> Bool {
  every car: Car {
    race.laps_begun(car) == scenario.laps and every lap in race.first_lap()..=scenario.laps {
      (race.lap(car, lap).stop is not none) == scenario.plan(car.team).stops_on(car.seat, lap)
    }
  }
}

// The cars start 0.4 s apart, in the order of the grid.
pub spec fn starts_from_the_grid(scenario: Scenario, race: Race) -> Bool {
  every slot, car in scenario.grid { race.time(car, 0) == 400 * slot }
}

// The laps that have been run are as the scenario kept them, whatever its other figures are.
pub spec fn keeps_the_past(scenario: Scenario, race: Race) -> Bool {
  race.laps_run() == scenario.laps_run() and every car: Car {
    every lap in 1..=scenario.laps_run() {
      race.time(car, lap) == scenario.standing(lap).gap(car)
        and race.pace(car, lap) == scenario.standing(lap).pace(car)
    }
  }
}

// A lap begins as the one before it, and any stop, is over. So the forecast's first lap begins from
// the grid, or at the gaps of the last lap that has been run.
pub spec fn runs_laps_back_to_back(race: Race) -> Bool {
  every car: Car {
    every lap in race.first_lap()..=race.laps_begun(car) {
      race.lap(car, lap).starts == race.time(car, lap - 1)
    }
  }
}

// Each lap has the pace of that car on that set at that age, and is never any quicker.
pub spec fn pays_for_wear(scenario: Scenario, race: Race) -> Bool {
  every car: Car {
    every number in race.first_lap()..=min(race.laps_begun(car), scenario.laps) {
      spec lap = race.lap(car, number)
      lap.pace == scenario.clear_lap(car, number) and lap.ends >= lap.starts + lap.pace
    }
  }
}

// A stop costs the pit lane, or half of that under caution, with the box halfway along it. The car
// stands there for any wait, and then for the whole tire change.
pub spec fn pays_for_stops(scenario: Scenario, race: Race) -> Bool {
  every car: Car {
    every lap in race.first_lap()..=race.laps_begun(car) {
      spec lane = lane_time(scenario, lap)
      if race.lap(car, lap).stop is some(stop) {
        stop.arrives == race.lap(car, lap).ends + lane / 2
          and stop.starts >= stop.arrives
          and stop.leaves == stop.starts + scenario.conditions.stop_time
          and stop.rejoins == stop.leaves + lane - lane / 2
      }
    }
  }
}

pub spec fn lane_time(scenario: Scenario, lap: Int) -> Int {
  if scenario.is_caution(lap) {
    scenario.conditions.lane_loss / 2
  } else {
    scenario.conditions.lane_loss
  }
}

// Of two cars that have run a lap and then do something, the one with the lesser turn does it
// first. A dead heat goes to the faster on that lap, and then to the one that left the grid first.
pub spec fn turn(scenario: Scenario, car: Car, lap: Int, time: Int) -> (Int, Int, Int) {
  (time, pace_on(scenario, car, lap), 400 * grid_slot(scenario, car))
}

spec fn pace_on(scenario: Scenario, car: Car, lap: Int) -> Int {
  opaque

  if 1 <= lap <= scenario.laps_run() { return scenario.standing(lap).pace(car) }
  if 1 <= lap <= scenario.laps { scenario.clear_lap(car, lap) } else { 0 }
}

spec fn grid_slot(scenario: Scenario, car: Car) -> Int {
  opaque

  claim 0 <= result < scenario.grid.size and scenario.grid[result] == car

  scenario.grid.find(car) else 0
}

// The stop that a car has made at the end of a lap, if it has.
pub spec fn stop_at(race: Race, car: Car, lap: Int) -> Stop? {
  if race.first_lap() <= lap <= race.laps_begun(car) { race.lap(car, lap).stop } else { none }
}

// Of any two stops by teammates, the car that arrives first has left before work starts on the
// other. The one exception is a car that has come for a set which its teammate has yet to finish
// with. It's then the teammate that has left first.
pub spec fn takes_turns_in_the_box(scenario: Scenario, race: Race) -> Bool {
  every car: Car {
    spec teammate = car.teammate()
    every lap in race.first_lap()..=race.laps_begun(car) {
      every their_lap in race.first_lap()..=race.laps_begun(teammate) {
        if race.lap(car, lap).stop is some(mine)
            and race.lap(teammate, their_lap).stop is some(theirs)
            and turn(scenario, car, lap, mine.arrives)
              < turn(scenario, teammate, their_lap, theirs.arrives) {
          if needs_their_set(scenario, car, lap, their_lap) {
            theirs.leaves <= mine.starts
          } else {
            mine.leaves <= theirs.starts
          }
        }
      }
    }
  }
}

// The set that a car takes after `lap` is one that its teammate runs on `their_lap` or later, and
// hands over. That's never so unless the car is at least a lap ahead.
pub spec fn needs_their_set(scenario: Scenario, car: Car, lap: Int, their_lap: Int) -> Bool {
  1 <= their_lap < lap < scenario.laps and any it in their_lap..lap {
    scenario.set_on(car.teammate(), it) == scenario.set_on(car, lap + 1)
  }
}

// Work starts on a car as it arrives, or else the moment that its teammate leaves.
pub spec fn waits_no_longer_than_it_must(race: Race) -> Bool {
  every car: Car {
    every lap in race.first_lap()..=race.laps_begun(car) {
      if race.lap(car, lap).stop is some(mine) {
        mine.starts == mine.arrives
          or any their_lap in race.first_lap()..=race.laps_begun(car.teammate()) {
            race.lap(car.teammate(), their_lap).stop?.leaves == mine.starts
          }
      }
    }
  }
}

// A stint's set is on the car from when work starts to fit it, until the car has left the box on
// another. One that came off in the laps that have been run is in the garage from the outset.
pub spec fn has_set_at(race: Race, car: Car, stint: Stint, time: Int) -> Bool {
  stint.last >= race.first_lap()
    and (if stop_at(race, car, stint.first - 1) is some(fitted) { fitted.starts <= time })
    and (if stop_at(race, car, stint.last) is some(removed) { time < removed.leaves })
}

// At no moment is a set on two cars.
pub spec fn never_shares_a_set(scenario: Scenario, race: Race) -> Bool {
  every car: Car {
    every mine in scenario.stints(car) {
      every theirs in scenario.stints(car.teammate()) {
        every time: Int {
          mine.set != theirs.set
            or not has_set_at(race, car, mine, time)
            or not has_set_at(race, car.teammate(), theirs, time)
        }
      }
    }
  }
}

// When teammates stop on the same lap, there's no exception: the second waits until the first has
// left.
pub spec fn stacks_teammates(race: Race) -> Bool {
  every car: Car {
    every lap in race.first_lap()..=race.laps_begun(car) {
      if stop_at(race, car, lap) is some(first)
          and stop_at(race, car.teammate(), lap) is some(second)
          and first.arrives < second.arrives {
        second.starts >= first.leaves
      }
    }
  }
}

pub spec fn turn_to_begin(scenario: Scenario, race: Race, car: Car, lap: Int) -> (Int, Int, Int) {
  require race.first_lap() <= lap <= race.laps_begun(car)

  turn(scenario, car, lap - 1, race.lap(car, lap).starts)
}

// Whether `ahead` begins a lap before `car` does.
pub spec fn is_ahead_on(scenario: Scenario, race: Race, lap: Int, ahead: Car, car: Car) -> Bool {
  race.first_lap() <= lap <= min(race.laps_begun(ahead), race.laps_begun(car))
    and turn_to_begin(scenario, race, ahead, lap) < turn_to_begin(scenario, race, car, lap)
}

// The flag is green, and `car` is faster than `ahead` on this lap by the chosen advantage.
pub spec fn may_pass(scenario: Scenario, lap: Int, car: Car, ahead: Car) -> Bool {
  1 <= lap <= scenario.laps
    and not scenario.is_caution(lap)
    and scenario.clear_lap(ahead, lap) - scenario.clear_lap(car, lap)
      >= scenario.conditions.passing_margin
}

// A car ends a lap at least 0.4 s behind every car that began it ahead, unless it may pass that
// one.
pub spec fn passes_only_with_the_advantage(scenario: Scenario, race: Race) -> Bool {
  every car: Car {
    every ahead: Car {
      every lap in race.first_lap()..=race.laps_begun(car) {
        if is_ahead_on(scenario, race, lap, ahead, car)
            and not may_pass(scenario, lap, car, ahead) {
          race.lap(car, lap).ends >= race.lap(ahead, lap).ends + 400
        }
      }
    }
  }
}

pub spec fn leads_on(scenario: Scenario, race: Race, lap: Int, car: Car) -> Bool {
  every other: Car { not is_ahead_on(scenario, race, lap, other, car) }
}

pub spec fn loses_time_only_to_traffic(scenario: Scenario, race: Race) -> Bool {
  every car: Car {
    every lap in race.first_lap()..=race.laps_begun(car) {
      is_timed_fairly(scenario, race, car, lap)
    }
  }
}

// A lap takes just as long as the flag allows, unless the car is held up. Then `held_by` names a
// car ahead that it may not pass, and it ends the lap 0.4 s behind that one.
pub spec fn is_timed_fairly(scenario: Scenario, race: Race, car: Car, number: Int) -> Bool {
  require race.first_lap() <= number <= race.laps_begun(car)

  lap = race.lap(car, number)
  unhindered = lap.starts + traffic.allowed_time(
    lap.pace,
    scenario.is_caution(number),
    leads_on(scenario, race, number, car),
  )
  ahead = lap.held_by else return lap.ends == unhindered
  is_ahead_on(scenario, race, number, ahead, car)
    and not may_pass(scenario, number, car, ahead)
    and lap.ends == race.lap(ahead, number).ends + 400
    and lap.ends > unhindered
}

// On each lap under caution, a car that can lap in 92 s either ends up in the queue, 0.4 s behind
// a car that was ahead, or gains at least 18 s on the leader.
pub spec fn bunches_under_caution(scenario: Scenario, race: Race) -> Bool {
  every car: Car {
    every leader: Car {
      every number in race.first_lap()..=race.laps_begun(car) {
        if scenario.is_caution(number)
            and leads_on(scenario, race, number, leader)
            and is_ahead_on(scenario, race, number, leader, car)
            and race.lap(car, number).pace <= 92_000 {
          spec lap = race.lap(car, number)
          spec theirs = race.lap(leader, number)
          lap.ends - theirs.ends <= lap.starts - theirs.starts - 18_000 or any ahead: Car {
            is_ahead_on(scenario, race, number, ahead, car)
              and lap.ends == race.lap(ahead, number).ends + 400
          }
        }
      }
    }
  }
}
