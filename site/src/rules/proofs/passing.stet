// Why the rules of each lap's `Traffic` hold for the race. Laps begin in order of time, so the
// order of its runs is the running order.
part of simulation

// Each lap's traffic has that lap's flag, and the same runs as the race, in the order that they
// began.
spec fn Simulation.agrees_with_traffic(self) -> Bool {
  @traffic.size == @scenario.laps and every lap in @race.first_lap()..=@scenario.laps {
    spec traffic = @traffic[lap - 1]
    traffic.passing_margin == @scenario.conditions.passing_margin
      and traffic.is_caution == @scenario.is_caution(lap)
      and (every run in traffic.runs { @has_recorded(lap, run) })
      and (every car: Car {
        @race.laps_begun(car) < lap or any run in traffic.runs { run.car == car }
      })
      and every behind in 0..traffic.runs.size {
        every ahead in 0..behind {
          regulations.turn(@scenario, traffic.runs[ahead].car, lap - 1, traffic.runs[ahead].starts)
            < regulations.turn(
              @scenario,
              traffic.runs[behind].car,
              lap - 1,
              traffic.runs[behind].starts,
            )
        }
      }
  }
}

spec fn Simulation.has_recorded(self, number: Int, run: Run) -> Bool {
  if not @race.first_lap() <= number <= @race.laps_begun(run.car) { return false }
  lap = @race.lap(run.car, number)
  lap.starts == run.starts
    and lap.ends == run.ends
    and lap.pace == run.pace
    and lap.held_by == run.held_by
}

// Every lap that has begun did so before this car would, at this time.
spec fn Simulation.is_before(self, time: Int, car: Car) -> Bool {
  every other: Car {
    every lap in @race.first_lap()..=@race.laps_begun(other) {
      regulations.turn_to_begin(@scenario, @race, other, lap)
        < regulations.turn(@scenario, car, @race.laps_begun(car), time)
    }
  }
}

spec fn Simulation.has_begun_by(self, time: Int) -> Bool {
  every car: Car {
    every lap in @race.first_lap()..=@race.laps_begun(car) { @race.lap(car, lap).starts <= time }
  }
}

// No car will begin a lap before one that has begun already. A car that has waited for a set
// arrived in the past, but it can't be served until its teammate has left.
spec fn Simulation.keeps_time(self) -> Bool {
  every car: Car {
    if @can_move(car) {
      spec time = @next_time(car)
      if @has_yet_to_stop(car) {
        @has_begun_by(max(time, @garages[Int(car.team)].visits.last()?.leaves else time))
      } else {
        @is_before(time, car)
      }
    }
  }
}

// Where a car's run is in a lap's traffic.
spec fn Simulation.place_of(self, car: Car, lap: Int) -> Int {
  opaque

  require @race.first_lap() <= lap <= @race.laps_begun(car)
  claim 0 <= result < @traffic[lap - 1].runs.size and @traffic[lap - 1].runs[result].car == car
  claim @has_recorded(lap, @traffic[lap - 1].runs[result])

  @traffic[lap - 1].runs.find_where(run => run.car == car) else 0
}

// A lap's traffic has the cars in the order that the recorded times give.
proof fn times_in_running_order(simulation: Simulation, lap: Int, ahead: Car, car: Car) {
  require simulation.race.first_lap()
    <= lap
    <= min(simulation.race.laps_begun(ahead), simulation.race.laps_begun(car))
  claim regulations.is_ahead_on(simulation.scenario, simulation.race, lap, ahead, car)
    == (simulation.place_of(ahead, lap) < simulation.place_of(car, lap))
}

proof fn stays_behind(simulation: Simulation, lap: Int, ahead: Car, car: Car) {
  require regulations.is_ahead_on(simulation.scenario, simulation.race, lap, ahead, car)
  require not regulations.may_pass(simulation.scenario, lap, car, ahead)
  claim simulation.race.lap(car, lap).ends >= simulation.race.lap(ahead, lap).ends + 400

  times_in_running_order(simulation, lap, ahead, car)
}

proof fn keeps_the_passing_rule(simulation: Simulation) {
  spec race = simulation.race
  claim regulations.passes_only_with_the_advantage(simulation.scenario, race)

  prove every car: Car {
    every ahead: Car {
      every lap in race.first_lap()..=race.laps_begun(car) {
        if regulations.is_ahead_on(simulation.scenario, race, lap, ahead, car)
            and not regulations.may_pass(simulation.scenario, lap, car, ahead) {
          race.lap(car, lap).ends >= race.lap(ahead, lap).ends + 400
        }
      }
    }
  } by {
    stays_behind(simulation, lap, ahead, car)
  }
}

proof fn times_the_leader_first(simulation: Simulation, lap: Int, car: Car) {
  require simulation.race.first_lap() <= lap <= simulation.race.laps_begun(car)
  claim regulations.leads_on(simulation.scenario, simulation.race, lap, car)
    == (simulation.place_of(car, lap) == 0)

  if simulation.place_of(car, lap) == 0 {
    prove every other: Car {
      not regulations.is_ahead_on(simulation.scenario, simulation.race, lap, other, car)
    } by {
      if lap <= simulation.race.laps_begun(other) {
        times_in_running_order(simulation, lap, other, car)
      }
    }
  } else {
    prove regulations.is_ahead_on(
      simulation.scenario,
      simulation.race,
      lap,
      simulation.traffic[lap - 1].runs[0].car,
      car,
    )
  }
}

proof fn times_a_lap(simulation: Simulation, lap: Int, car: Car) {
  require simulation.race.first_lap() <= lap <= simulation.race.laps_begun(car)
  claim regulations.is_timed_fairly(simulation.scenario, simulation.race, car, lap)

  times_the_leader_first(simulation, lap, car)
}

proof fn times_laps_by_the_flag(simulation: Simulation) {
  claim regulations.loses_time_only_to_traffic(simulation.scenario, simulation.race)

  prove every car: Car {
    every lap in simulation.race.first_lap()..=simulation.race.laps_begun(car) {
      regulations.is_timed_fairly(simulation.scenario, simulation.race, car, lap)
    }
  } by {
    times_a_lap(simulation, lap, car)
  }
}

proof fn bunches_the_field(scenario: Scenario, race: Race) {
  require regulations.loses_time_only_to_traffic(scenario, race)
  claim regulations.bunches_under_caution(scenario, race)
}
