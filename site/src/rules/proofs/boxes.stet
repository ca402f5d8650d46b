// Why teammates take turns in their box, and never have the same set on.
part of simulation

// The garage's last visit is the latest of the stops that its cars have made.
spec fn Simulation.knows_its_last_stops(self) -> Bool {
  every car: Car {
    spec visits = @garages[Int(car.team)].visits
    (every lap in @race.first_lap()..=@race.laps_begun(car) {
      if @race.lap(car, lap).stop is some(stop) {
        visits.size > 0 and stop.leaves <= visits[visits.size - 1].leaves
      }
    })
      and if visits.last() is some(visit) and visit.seat == car.seat {
        @race.first_lap() <= visit.lap <= @race.laps_begun(car)
          and @race.lap(car, visit.lap).stop?.leaves == visit.leaves
      }
  }
}

// A car's earlier stops are over before its latest lap, so it's never kept waiting by its own.
spec fn Simulation.has_laps_in_order(self) -> Bool {
  every car: Car {
    every lap in @race.first_lap()..@race.laps_begun(car) {
      @race.lap(car, lap).done() <= @race.lap(car, @race.laps_begun(car)).starts
    }
  }
}

// A car has been served only if its teammate hadn't arrived, or was waiting for a set from it.
spec fn Simulation.has_served_in_turn(self) -> Bool {
  every car: Car {
    spec teammate = car.teammate()
    spec lap = @race.laps_begun(car)
    every their_lap in @race.first_lap()..=@race.laps_begun(teammate) {
      if @race.lap(teammate, their_lap).stop is some(theirs) and lap < @scenario.laps {
        regulations.turn(@scenario, teammate, their_lap, theirs.arrives) < @next_turn(car)
          or (@has_yet_to_stop(car) and regulations.needs_their_set(@scenario, car, lap, their_lap))
      }
    }
  }
}

// A car has only been given a set once its teammate was past all of its earlier laps on it.
spec fn Simulation.has_waited_for_sets(self) -> Bool {
  every car: Car {
    every lap in @race.first_lap()..=@race.laps_begun(car) {
      @race.lap(car, lap).stop is none
        or not regulations.needs_their_set(@scenario, car, lap, @garage_lap(car.teammate()))
    }
  }
}

// A car that's ready doesn't need a set that its teammate has yet to run, and a teammate that isn't
// ready needs one of this car's.
proof fn is_served_in_turn(simulation: Simulation, car: Car) {
  require simulation.can_move(car) and simulation.has_yet_to_stop(car)

  spec scenario = simulation.scenario
  spec teammate = car.teammate()
  spec lap = simulation.race.laps_begun(car)
  spec their_lap = simulation.race.laps_begun(teammate)
  claim teammate.teammate() == car and simulation.garage_lap(car) == lap
  claim not regulations.needs_their_set(scenario, car, lap, simulation.garage_lap(teammate))
  claim their_lap == scenario.laps
    or simulation.can_move(teammate)
    or regulations.needs_their_set(scenario, teammate, their_lap, lap)
}

// A car never needs a set that its teammate gives up on the same lap.
proof fn serves_one_lap_in_order(scenario: Scenario, race: Race) {
  require regulations.takes_turns_in_the_box(scenario, race)
  claim regulations.stacks_teammates(race)
}

// Of two stints on one set, the plan has one end before the other begins. So the stop that takes
// the set off is served first.
proof fn hands_the_set_over(scenario: Scenario, race: Race, car: Car, mine: Stint, theirs: Stint) {
  require regulations.is_complete(scenario, race)
    and regulations.takes_turns_in_the_box(scenario, race)
  require scenario.plan(car.team).is_stint(car.seat, mine)
    and scenario.plan(car.team).is_stint(car.seat.other(), theirs)
  require mine.set == theirs.set and race.first_lap() <= theirs.last <= mine.last
  claim regulations.stop_at(race, car, mine.first - 1) is some(fitted)
    and regulations.stop_at(race, car.teammate(), theirs.last) is some(removed)
    and removed.leaves <= fitted.starts

  prove theirs.last + 1 < mine.first
  prove car.teammate().teammate() == car
  prove not regulations.needs_their_set(scenario, car.teammate(), theirs.last, mine.first - 1)
  prove race.lap(car, mine.first - 1).stop is not none
    and race.lap(car.teammate(), theirs.last).stop is not none
  prove regulations.needs_their_set(scenario, car, mine.first - 1, theirs.last)
}

proof fn keeps_sets_apart(scenario: Scenario, race: Race) {
  require regulations.is_complete(scenario, race)
    and regulations.takes_turns_in_the_box(scenario, race)
  claim regulations.never_shares_a_set(scenario, race)

  prove every car: Car {
    every mine in scenario.stints(car) {
      every theirs in scenario.stints(car.teammate()) {
        every time: Int {
          mine.set != theirs.set
            or not regulations.has_set_at(race, car, mine, time)
            or not regulations.has_set_at(race, car.teammate(), theirs, time)
        }
      }
    }
  } by {
    if mine.set == theirs.set {
      // The car whose stint is earlier hands the set to the other.
      if theirs.last <= mine.last {
        hands_the_set_over(scenario, race, car, mine, theirs)
      } else {
        hands_the_set_over(scenario, race, car.teammate(), theirs, mine)
      }
    }
  }
}

// Any stop that a car's teammate has made came before the car's next lap is due.
proof fn follows_their_stops(simulation: Simulation, car: Car, starts: Int) {
  require simulation.is_due(car, starts)

  spec race = simulation.race
  claim every their_lap in race.first_lap()..=race.laps_begun(car.teammate()) {
    if race.lap(car.teammate(), their_lap).stop is some(theirs) { theirs.arrives <= starts }
  }

  prove race.laps_begun(car) < simulation.scenario.laps and not simulation.has_yet_to_stop(car)
  prove simulation.next_time(car) == starts
}

// A teammate that has been served came first, or had a set that this car is waiting for.
proof fn is_served_after_their_stops(simulation: Simulation, car: Car) {
  require simulation.can_move(car)

  spec race = simulation.race
  spec visits = simulation.garages[Int(car.team)].visits
  claim every their_lap in race.first_lap()..=race.laps_begun(car.teammate()) {
    if race.lap(car.teammate(), their_lap).stop is some(theirs) {
      visits.size > 0
        and theirs.leaves <= visits[visits.size - 1].leaves
        and (regulations.turn(simulation.scenario, car.teammate(), their_lap, theirs.arrives)
            < simulation.next_turn(car)
          or regulations.needs_their_set(simulation.scenario, car, race.laps_begun(car), their_lap))
        and not regulations.needs_their_set(
          simulation.scenario,
          car.teammate(),
          their_lap,
          simulation.garage_lap(car),
        )
    }
  }
}

// One more stop keeps the rule of the box, if it's rightly served after all of the teammate's.
proof fn keeps_turns_in_the_box(
  scenario: Scenario,
  before: Race,
  race: Race,
  car: Car,
  number: Int,
) {
  require regulations.takes_turns_in_the_box(scenario, before)
  require race.first_lap() == before.first_lap()
    and race.first_lap() <= number <= race.laps_begun(car)
  require every it: Car {
    race.laps_begun(it) == before.laps_begun(it)
      and every lap in race.first_lap()..=race.laps_begun(it) {
        (it == car and lap == number) or identical(race.lap(it, lap), before.lap(it, lap))
      }
  }

  require every their_lap in before.first_lap()..=before.laps_begun(car.teammate()) {
    if before.lap(car.teammate(), their_lap).stop is some(theirs)
        and race.lap(car, number).stop is some(mine) {
      theirs.leaves <= mine.starts
        and (regulations.turn(scenario, car.teammate(), their_lap, theirs.arrives)
            < regulations.turn(scenario, car, number, mine.arrives)
          or regulations.needs_their_set(scenario, car, number, their_lap))
        and not regulations.needs_their_set(scenario, car.teammate(), their_lap, number)
    }
  }

  claim regulations.takes_turns_in_the_box(scenario, race)

  prove every it: Car { it.teammate() != it and it.teammate().teammate() == it }
}
