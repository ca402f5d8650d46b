// Where each car has got to while a race is run, and which one moves next.
part of simulation

// The lap that a car's garage has it on. That moves on once its tires for the next lap are fitted.
spec fn Simulation.garage_lap(self, car: Car) -> Int { @garages[Int(car.team)].lap(car.seat) }

// The garages have the scenario's plans, and each car has made just the stops that its garage has
// seen.
spec fn Simulation.agrees_with_garages(self) -> Bool {
  @garages.size == Team.all.size
    and (every team: Team { identical(@garages[Int(team)].plan, @scenario.plan(team)) })
    and every car: Car {
      @race.first_lap() <= @garage_lap(car)
        and @garage_lap(car) - 1 <= @race.laps_begun(car) <= @garage_lap(car)
        and every lap in @race.first_lap()..=@race.laps_begun(car) {
          (@race.lap(car, lap).stop is not none)
            == (lap < @garage_lap(car) and @scenario.plan(car.team).stops_on(car.seat, lap))
        }
    }
}

spec fn Simulation.has_yet_to_stop(self, car: Car) -> Bool {
  spec lap = @race.laps_begun(car)
  lap >= @race.first_lap()
    and @race.lap(car, lap).stop is none
    and @scenario.plan(car.team).stops_on(car.seat, lap)
}

// The car has laps to go, and isn't waiting for a set that its teammate has.
spec fn Simulation.can_move(self, car: Car) -> Bool {
  @race.laps_begun(car) < @scenario.laps
    and (not @has_yet_to_stop(car) or @garages[Int(car.team)].is_ready(car.seat))
}

// When a car next reaches its box, or begins a lap.
spec fn Simulation.next_time(self, car: Car) -> Int {
  spec lap = @race.laps_begun(car)
  if @has_yet_to_stop(car) {
    @race.lap(car, lap).ends + regulations.lane_time(@scenario, lap) / 2
  } else {
    @race.time(car, lap)
  }
}

spec fn Simulation.next_turn(self, car: Car) -> (Int, Int, Int) {
  regulations.turn(@scenario, car, @race.laps_begun(car), @next_time(car))
}

spec fn Simulation.is_due_for(self, event: Event) -> Bool {
  @can_move(event.car)
    and event.time == @next_time(event.car)
    and event.is_stop == @has_yet_to_stop(event.car)
}

// No other car that can move is due to do so before this one, at this time.
spec fn Simulation.is_first_in_line(self, time: Int, car: Car) -> Bool {
  every other: Car {
    other == car
      or not @can_move(other)
      or regulations.turn(@scenario, car, @race.laps_begun(car), time) < @next_turn(other)
  }
}

spec fn Simulation.is_next(self, event: Event) -> Bool {
  @is_due_for(event) and @is_first_in_line(event.time, event.car)
}

// A car may begin its next lap at this time, which is when its last lap is done.
spec fn Simulation.is_due(self, car: Car, starts: Int) -> Bool {
  spec done = @race.laps_begun(car)
  @garage_lap(car) == done + 1 and starts == @race.time(car, done)
}

// This car has begun one more lap, and no other has.
spec fn Simulation.is_a_lap_on(self, before: Simulation, car: Car) -> Bool {
  identical(@scenario, before.scenario) and every it: Car {
    @race.laps_begun(it) == before.race.laps_begun(it) + (if it == car { 1 } else { 0 })
  }
}

// Teammates are never both waiting for tires, so the events only run out at the flag.
proof fn nobody_is_stranded(simulation: Simulation, car: Car) {
  require not simulation.can_move(car) and not simulation.can_move(car.teammate())
  claim simulation.race.laps_begun(car) == simulation.scenario.laps

  // If this car is short of the flag, then one of the two could go on.
  if simulation.race.laps_begun(car) < simulation.scenario.laps {
    garage.a_car_can_always_go_on(simulation.garages[Int(car.team)])
  }
}
