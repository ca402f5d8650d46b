// What stays true while a race is run, and why that gives a race that obeys the regulations.
part of simulation

// The lap that a car's garage has it on. That moves on once its tires for the next lap are fitted.
spec fn Simulation.garage_lap(self, car: Car) -> Int { @garages[Int(car.team)].lap(car.seat) }

// The garages have the scenario's plans, and each car has made just the stops that its garage has
// seen.
spec fn Simulation.agrees_with_garages(self) -> Bool {
  @garages.size == Team.all.size
    and (every team: Team { identical(@garages[Int(team)].plan, @scenario.plan(team)) })
    and every car: Car {
      @garage_lap(car) - 1 <= @race.laps_run(car) <= @garage_lap(car)
        and every lap in 1..=@race.laps_run(car) {
          (@race.lap(car, lap).stop is not none)
            == (lap < @garage_lap(car) and @scenario.plan(car.team).stops_on(car.seat, lap))
        }
    }
}

spec fn Simulation.has_started(self) -> Bool {
  every car: Car { @race.laps_run(car) >= 1 }
}

// A car may begin its next lap at this time: its slot's time on the grid, or when its last lap is
// done.
spec fn Simulation.is_due(self, car: Car, starts: Int) -> Bool {
  spec done = @race.laps_run(car)
  @garage_lap(car) == done + 1
    and if done == 0 {
      every slot, it in @scenario.grid { it != car or starts == 400 * slot }
    } else {
      starts == @race.lap(car, done).done()
    }
}

// This car has begun one more lap, and no other has.
spec fn Simulation.is_a_lap_on(self, before: Simulation, car: Car) -> Bool {
  identical(@scenario, before.scenario) and every it: Car {
    @race.laps_run(it) == before.race.laps_run(it) + (if it == car { 1 } else { 0 })
  }
}

// Teammates are never both waiting for tires, so the events only run out at the flag.
proof fn nobody_is_stranded(simulation: Simulation, car: Car) {
  require simulation.has_started()
  require not simulation.can_move(car) and not simulation.can_move(car.teammate())
  claim simulation.race.laps_run(car) == simulation.scenario.laps

  if simulation.race.laps_run(car) < simulation.scenario.laps {
    garage.a_car_can_always_go_on(simulation.garages[Int(car.team)])
  }
}

// The car has laps to go, and isn't waiting for a set that its teammate has.
spec fn Simulation.can_move(self, car: Car) -> Bool {
  1 <= @race.laps_run(car) < @scenario.laps
    and (not @has_yet_to_stop(car) or @garages[Int(car.team)].is_ready(car.seat))
}

spec fn Simulation.is_due_for(self, event: Event) -> Bool {
  @can_move(event.car)
    and event.time == @next_time(event.car)
    and event.is_stop == @has_yet_to_stop(event.car)
}

spec fn Simulation.is_next(self, event: Event) -> Bool {
  @has_started() and @is_due_for(event) and @is_first_in_line(event.time, event.car)
}

// The garage's last visit is the latest of the stops that its cars have made.
spec fn Simulation.knows_its_last_stops(self) -> Bool {
  every car: Car {
    spec visits = @garages[Int(car.team)].visits
    (every lap in 1..=@race.laps_run(car) {
      if @race.lap(car, lap).stop is some(stop) {
        visits.size > 0 and stop.leaves <= visits[visits.size - 1].leaves
      }
    })
      and if visits.last() is some(visit) and visit.seat == car.seat {
        1 <= visit.lap <= @race.laps_run(car)
          and @race.lap(car, visit.lap).stop?.leaves == visit.leaves
      }
  }
}

spec fn Simulation.has_laps_in_order(self) -> Bool {
  every car: Car {
    every lap in 1..@race.laps_run(car) {
      @race.lap(car, lap).done() <= @race.lap(car, @race.laps_run(car)).starts
    }
  }
}

spec fn Simulation.has_yet_to_stop(self, car: Car) -> Bool {
  spec lap = @race.laps_run(car)
  lap >= 1 and @race.lap(car, lap).stop is none and @scenario.plan(car.team).stops_on(car.seat, lap)
}

// When a car next reaches its box, or begins a lap.
spec fn Simulation.next_time(self, car: Car) -> Int {
  require @race.laps_run(car) >= 1

  spec lap = @race.lap(car, @race.laps_run(car))
  if @has_yet_to_stop(car) {
    lap.ends + regulations.lane_time(@scenario, @race.laps_run(car)) / 2
  } else {
    lap.done()
  }
}

// A car has been served only if its teammate hadn't arrived, or was waiting for a set from it. And
// no car has been given a set that its teammate has yet to stop and take off.
spec fn Simulation.has_served_in_turn(self) -> Bool {
  every car: Car {
    spec teammate = car.teammate()
    spec lap = @race.laps_run(car)
    every their_lap in 1..=@race.laps_run(teammate) {
      if @race.lap(teammate, their_lap).stop is some(theirs) and lap < @scenario.laps {
        lap >= 1
          and (is_sooner(theirs.arrives, teammate, @next_time(car), car)
            or (@has_yet_to_stop(car)
              and regulations.needs_their_set(@scenario, car, lap, their_lap)))
      }
    }
  }
}

// A car has only been given a set once its teammate was past all of its earlier laps on it.
spec fn Simulation.has_waited_for_sets(self) -> Bool {
  every car: Car {
    every lap in 1..=@race.laps_run(car) {
      @race.lap(car, lap).stop is none
        or not regulations.needs_their_set(@scenario, car, lap, @garage_lap(car.teammate()))
    }
  }
}

// Of two stints on one set, the plan has one end before the other begins. So the stop that takes
// the set off is served first.
proof fn hands_the_set_over(scenario: Scenario, race: Race, car: Car, mine: Stint, theirs: Stint) {
  require regulations.is_complete(scenario, race)
    and regulations.takes_turns_in_the_box(scenario, race)
  require scenario.plan(car.team).is_stint(car.seat, mine)
    and scenario.plan(car.team).is_stint(car.seat.other(), theirs)
  require mine.set == theirs.set and theirs.last <= mine.last
  claim regulations.stop_at(race, car, mine.first - 1) is some(fitted)
    and regulations.stop_at(race, car.teammate(), theirs.last) is some(removed)
    and removed.leaves <= fitted.starts

  prove theirs.last + 1 < mine.first
  prove car.teammate().teammate() == car
  prove not regulations.needs_their_set(scenario, car.teammate(), theirs.last, mine.first - 1)
  prove race.lap(car, mine.first - 1).stop is not none
    and race.lap(car.teammate(), theirs.last).stop is not none
  prove regulations.needs_their_set(scenario, car, mine.first - 1, theirs.last)
}

proof fn keeps_sets_apart(scenario: Scenario, race: Race) {
  require regulations.is_complete(scenario, race)
    and regulations.takes_turns_in_the_box(scenario, race)
  claim regulations.never_shares_a_set(scenario, race)

  prove every car: Car {
    every mine in scenario.stints(car) {
      every theirs in scenario.stints(car.teammate()) {
        every time: Int {
          mine.set != theirs.set
            or not regulations.has_set_at(race, car, mine, time)
            or not regulations.has_set_at(race, car.teammate(), theirs, time)
        }
      }
    }
  } by {
    if mine.set == theirs.set {
      if theirs.last <= mine.last {
        hands_the_set_over(scenario, race, car, mine, theirs)
      } else {
        hands_the_set_over(scenario, race, car.teammate(), theirs, mine)
      }
    }
  }
}

// Each lap's traffic has that lap's flag, and the same runs as the race, in the order that they
// began.
spec fn Simulation.agrees_with_traffic(self) -> Bool {
  @traffic.size == @scenario.laps and every lap in 1..=@scenario.laps {
    spec traffic = @traffic[lap - 1]
    traffic.passing_margin == @scenario.conditions.passing_margin
      and traffic.is_caution == @scenario.is_caution(lap)
      and (every run in traffic.runs { @has_recorded(lap, run) })
      and (every car: Car {
        @race.laps_run(car) < lap or any run in traffic.runs { run.car == car }
      })
      and every behind in 0..traffic.runs.size {
        every ahead in 0..behind {
          is_sooner(
            traffic.runs[ahead].starts,
            traffic.runs[ahead].car,
            traffic.runs[behind].starts,
            traffic.runs[behind].car,
          )
        }
      }
  }
}

spec fn Simulation.has_recorded(self, number: Int, run: Run) -> Bool {
  if not 1 <= number <= @race.laps_run(run.car) { return false }
  lap = @race.lap(run.car, number)
  lap.starts == run.starts
    and lap.ends == run.ends
    and lap.pace == run.pace
    and lap.held_by == run.held_by
}

// Every lap that has begun did so before this car would, at this time.
spec fn Simulation.is_before(self, time: Int, car: Car) -> Bool {
  every other: Car {
    every lap in 1..=@race.laps_run(other) {
      is_sooner(@race.lap(other, lap).starts, other, time, car)
    }
  }
}

spec fn Simulation.has_begun_by(self, time: Int) -> Bool {
  every car: Car {
    every lap in 1..=@race.laps_run(car) { @race.lap(car, lap).starts <= time }
  }
}

// No car will begin a lap before one that has begun already. A car that has waited for a set
// arrived in the past, but it can't be served until its teammate has left.
spec fn Simulation.keeps_time(self) -> Bool {
  every car: Car {
    if @can_move(car) {
      spec time = @next_time(car)
      if @has_yet_to_stop(car) {
        @has_begun_by(max(time, @garages[Int(car.team)].visits.last()?.leaves else time))
      } else {
        @is_before(time, car)
      }
    }
  }
}

// Nothing else that's due to happen comes before this car begins a lap at this time.
spec fn Simulation.is_first_in_line(self, time: Int, car: Car) -> Bool {
  every other: Car {
    other == car or not @can_move(other) or is_sooner(time, car, @next_time(other), other)
  }
}

// Where a car's run is in a lap's traffic.
spec fn Simulation.place_of(self, car: Car, lap: Int) -> Int {
  opaque

  require 1 <= lap <= @race.laps_run(car)
  claim 0 <= result < @traffic[lap - 1].runs.size and @traffic[lap - 1].runs[result].car == car
  claim @has_recorded(lap, @traffic[lap - 1].runs[result])

  @traffic[lap - 1].runs.find_where(run => run.car == car) else 0
}

proof fn times_in_running_order(simulation: Simulation, lap: Int, ahead: Car, car: Car) {
  require 1 <= lap <= min(simulation.race.laps_run(ahead), simulation.race.laps_run(car))
  claim regulations.is_ahead_on(simulation.race, lap, ahead, car)
    == (simulation.place_of(ahead, lap) < simulation.place_of(car, lap))
}

proof fn stays_behind(simulation: Simulation, lap: Int, ahead: Car, car: Car) {
  require regulations.is_ahead_on(simulation.race, lap, ahead, car)
  require not regulations.may_pass(simulation.scenario, lap, car, ahead)
  claim simulation.race.lap(car, lap).ends >= simulation.race.lap(ahead, lap).ends + 400

  times_in_running_order(simulation, lap, ahead, car)
}

proof fn keeps_the_passing_rule(simulation: Simulation) {
  spec race = simulation.race
  claim regulations.passes_only_with_the_advantage(simulation.scenario, race)

  prove every car: Car {
    every ahead: Car {
      every lap in 1..=race.laps_run(car) {
        if regulations.is_ahead_on(race, lap, ahead, car)
            and not regulations.may_pass(simulation.scenario, lap, car, ahead) {
          race.lap(car, lap).ends >= race.lap(ahead, lap).ends + 400
        }
      }
    }
  } by {
    stays_behind(simulation, lap, ahead, car)
  }
}

proof fn times_the_leader_first(simulation: Simulation, lap: Int, car: Car) {
  require 1 <= lap <= simulation.race.laps_run(car)
  claim regulations.leads_on(simulation.race, lap, car) == (simulation.place_of(car, lap) == 0)

  if simulation.place_of(car, lap) == 0 {
    prove every other: Car {
      not regulations.is_ahead_on(simulation.race, lap, other, car)
    } by {
      if lap <= simulation.race.laps_run(other) {
        times_in_running_order(simulation, lap, other, car)
      }
    }
  } else {
    prove regulations.is_ahead_on(
      simulation.race,
      lap,
      simulation.traffic[lap - 1].runs[0].car,
      car,
    )
  }
}

proof fn times_a_lap(simulation: Simulation, lap: Int, car: Car) {
  require 1 <= lap <= simulation.race.laps_run(car)
  claim regulations.is_timed_fairly(simulation.scenario, simulation.race, car, lap)

  times_the_leader_first(simulation, lap, car)
}

proof fn times_laps_by_the_flag(simulation: Simulation) {
  claim regulations.loses_time_only_to_traffic(simulation.scenario, simulation.race)

  prove every car: Car {
    every lap in 1..=simulation.race.laps_run(car) {
      regulations.is_timed_fairly(simulation.scenario, simulation.race, car, lap)
    }
  } by {
    times_a_lap(simulation, lap, car)
  }
}

proof fn bunches_the_field(scenario: Scenario, race: Race) {
  require regulations.loses_time_only_to_traffic(scenario, race)
  claim regulations.bunches_under_caution(scenario, race)
}

// A car that's ready doesn't need a set that its teammate has yet to run, and a teammate that isn't
// ready needs one of this car's.
proof fn is_served_in_turn(simulation: Simulation, car: Car) {
  require simulation.has_started() and simulation.can_move(car) and simulation.has_yet_to_stop(car)

  spec scenario = simulation.scenario
  spec teammate = car.teammate()
  spec lap = simulation.race.laps_run(car)
  spec their_lap = simulation.race.laps_run(teammate)
  claim teammate.teammate() == car and simulation.garage_lap(car) == lap
  claim not regulations.needs_their_set(scenario, car, lap, simulation.garage_lap(teammate))
  claim their_lap == scenario.laps
    or simulation.can_move(teammate)
    or regulations.needs_their_set(scenario, teammate, their_lap, lap)
}

// Each event adds to this, and it can't pass twice the laps of all the cars, so the race ends.
spec fn Simulation.progress(self) -> Int {
  @race.cars.sum(laps => laps.size)
    + @garages.sum(garage => garage.lap(:first) + garage.lap(:second))
}

// No event takes as long as five minutes, so no time comes anywhere near overflowing.
spec fn Simulation.has_small_times(self) -> Bool {
  every car: Car {
    every number in 1..=@race.laps_run(car) {
      spec lap = @race.lap(car, number)
      0 <= lap.starts <= lap.ends <= lap.done() <= 300_000 * @progress()
    }
  }
}

proof fn is_bounded(simulation: Simulation) {
  claim 0 <= simulation.progress() <= 2 * 10 * 78

  prove every at in 0..10 {
    simulation.race.laps_run(Car.all[at]) <= 78 and simulation.race.cars[at].size <= 78
  }

  prove every at in 0..5 {
    simulation.garages[Int(Team.all[at])].plan.laps() <= 78
      and simulation.garages[at].plan.laps() <= 78
  }

  prove simulation.race.cars.sum(laps => laps.size) <= 780
  prove every garage in simulation.garages { 0 <= garage.lap(:first) + garage.lap(:second) <= 156 }
}

proof fn has_small_runs(simulation: Simulation, lap: Int) {
  require 1 <= lap <= simulation.scenario.laps
  claim every run in simulation.traffic[lap - 1].runs {
    0 <= run.pace <= run.ends <= 300_000 * simulation.progress()
  }

  prove every run in simulation.traffic[lap - 1].runs {
    0 <= run.pace <= run.ends <= 300_000 * simulation.progress()
  } by {
    prove simulation.has_recorded(lap, run)
    prove run.pace == simulation.scenario.clear_lap(run.car, lap)
  }
}

proof fn has_a_small_last_visit(simulation: Simulation, team: Team) {
  claim if simulation.garages[Int(team)].visits.last() is some(visit) {
    0 <= visit.leaves <= 300_000 * simulation.progress()
  }

  if simulation.garages[Int(team)].visits.last() is some(visit) {
    prove team.car(visit.seat).team == team and team.car(visit.seat).seat == visit.seat
    prove simulation.race.lap(team.car(visit.seat), visit.lap).stop?.leaves == visit.leaves
  }
}
