// What stays true while a race is run, and why that gives a race that obeys the regulations.
part of simulation

// The lap that a car's garage has it on. That moves on once its tires for the next lap are fitted.
spec fn Simulation.garage_lap(self, car: Car) -> Int { @garages[Int(car.team)].lap(car.seat) }

// The garages have the scenario's plans, and each car has made just the stops that its garage has
// seen.
spec fn Simulation.agrees_with_garages(self) -> Bool {
  @garages.size == Team.all.size
    and (every team: Team { identical(@garages[Int(team)].plan, @scenario.plan(team)) })
    and every car: Car {
      @garage_lap(car) - 1 <= @race.laps_run(car) <= @garage_lap(car)
        and every lap in 1..=@race.laps_run(car) {
          (@race.lap(car, lap).stop is not none)
            == (lap < @garage_lap(car) and @scenario.plan(car.team).stops_on(car.seat, lap))
        }
    }
}

spec fn Simulation.has_started(self) -> Bool {
  every car: Car { @race.laps_run(car) >= 1 }
}

// A car may begin its next lap at this time: its slot's time on the grid, or when its last lap is
// done.
spec fn Simulation.is_due(self, car: Car, starts: Int) -> Bool {
  spec done = @race.laps_run(car)
  @garage_lap(car) == done + 1
    and if done == 0 {
      every slot, it in @scenario.grid { it != car or starts == 400 * slot }
    } else {
      starts == @race.lap(car, done).done()
    }
}

// This car has begun one more lap, and no other has.
spec fn Simulation.is_a_lap_on(self, before: Simulation, car: Car) -> Bool {
  identical(@scenario, before.scenario) and every it: Car {
    @race.laps_run(it) == before.race.laps_run(it) + (if it == car { 1 } else { 0 })
  }
}

// Teammates are never both waiting for tires, so the events only run out at the flag.
proof fn nobody_is_stranded(simulation: Simulation, car: Car) {
  require simulation.has_started()
  require simulation.event_for(car) is none and simulation.event_for(car.teammate()) is none
  claim simulation.race.laps_run(car) == simulation.scenario.laps

  if simulation.race.laps_run(car) < simulation.scenario.laps {
    garage.a_car_can_always_go_on(simulation.garages[Int(car.team)])
  }
}

// Nothing else is due to happen before this event.
spec fn Simulation.is_next(self, event: Event) -> Bool {
  @has_started() and @event_for(event.car) == event and every car: Car {
    if car != event.car and @event_for(car) is some(other) {
      is_sooner(event.time, event.car, other.time, car)
    }
  }
}

// The garage's last visit is the latest of the stops that its cars have made.
spec fn Simulation.knows_its_last_stops(self) -> Bool {
  every car: Car {
    spec visits = @garages[Int(car.team)].visits
    (every lap in 1..=@race.laps_run(car) {
      if @race.lap(car, lap).stop is some(stop) {
        visits.size > 0 and stop.leaves <= visits[visits.size - 1].leaves
      }
    })
      and if visits.last() is some(visit) and visit.seat == car.seat {
        1 <= visit.lap <= @race.laps_run(car)
          and @race.lap(car, visit.lap).stop?.leaves == visit.leaves
      }
  }
}

spec fn Simulation.has_laps_in_order(self) -> Bool {
  every car: Car {
    every lap in 1..@race.laps_run(car) {
      @race.lap(car, lap).done() <= @race.lap(car, @race.laps_run(car)).starts
    }
  }
}

spec fn Simulation.has_yet_to_stop(self, car: Car) -> Bool {
  spec lap = @race.laps_run(car)
  lap >= 1 and @race.lap(car, lap).stop is none and @scenario.plan(car.team).stops_on(car.seat, lap)
}

// When a car next reaches its box, or begins a lap.
spec fn Simulation.next_time(self, car: Car) -> Int {
  require @race.laps_run(car) >= 1

  spec lap = @race.lap(car, @race.laps_run(car))
  if @has_yet_to_stop(car) {
    lap.ends + regulations.lane_time(@scenario, @race.laps_run(car)) / 2
  } else {
    lap.done()
  }
}

// A car has been served only if its teammate hadn't arrived, or was waiting for a set from it. And
// no car has been given a set that its teammate has yet to stop and take off.
spec fn Simulation.has_served_in_turn(self) -> Bool {
  every car: Car {
    spec teammate = car.teammate()
    spec lap = @race.laps_run(car)
    every their_lap in 1..=@race.laps_run(teammate) {
      if @race.lap(teammate, their_lap).stop is some(theirs) and lap < @scenario.laps {
        lap >= 1
          and (is_sooner(theirs.arrives, teammate, @next_time(car), car)
            or (@has_yet_to_stop(car)
              and regulations.needs_their_set(@scenario, car, lap, their_lap)))
      }
    }
  }
}

// A car has only been given a set once its teammate was past all of its earlier laps on it.
spec fn Simulation.has_waited_for_sets(self) -> Bool {
  every car: Car {
    every lap in 1..=@race.laps_run(car) {
      @race.lap(car, lap).stop is none
        or not regulations.needs_their_set(@scenario, car, lap, @garage_lap(car.teammate()))
    }
  }
}

// Of two stints on one set, the plan has one end before the other begins. So the stop that takes
// the set off is served first.
proof fn hands_the_set_over(scenario: Scenario, race: Race, car: Car, mine: Stint, theirs: Stint) {
  require regulations.is_complete(scenario, race)
    and regulations.takes_turns_in_the_box(scenario, race)
  require scenario.plan(car.team).is_stint(car.seat, mine)
    and scenario.plan(car.team).is_stint(car.seat.other(), theirs)
  require mine.set == theirs.set and theirs.last <= mine.last
  claim regulations.stop_at(race, car, mine.first - 1) is some(fitted)
    and regulations.stop_at(race, car.teammate(), theirs.last) is some(removed)
    and removed.leaves <= fitted.starts

  prove theirs.last + 1 < mine.first
  prove car.teammate().teammate() == car
  prove not regulations.needs_their_set(scenario, car.teammate(), theirs.last, mine.first - 1)
  prove race.lap(car, mine.first - 1).stop is not none
    and race.lap(car.teammate(), theirs.last).stop is not none
  prove regulations.needs_their_set(scenario, car, mine.first - 1, theirs.last)
}

proof fn keeps_sets_apart(scenario: Scenario, race: Race) {
  require regulations.is_complete(scenario, race)
    and regulations.takes_turns_in_the_box(scenario, race)
  claim regulations.never_shares_a_set(scenario, race)

  prove every car: Car {
    every mine in scenario.stints(car) {
      every theirs in scenario.stints(car.teammate()) {
        every time: Int {
          mine.set != theirs.set
            or not regulations.has_set_at(race, car, mine, time)
            or not regulations.has_set_at(race, car.teammate(), theirs, time)
        }
      }
    }
  } by {
    if mine.set == theirs.set {
      if theirs.last <= mine.last {
        hands_the_set_over(scenario, race, car, mine, theirs)
      } else {
        hands_the_set_over(scenario, race, car.teammate(), theirs, mine)
      }
    }
  }
}
