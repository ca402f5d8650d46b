// What stays true while a race is run, and why that gives a race that obeys the regulations.
part of simulation

// The lap that a car's garage has it on. That moves on once its tires for the next lap are fitted.
spec fn Simulation.garage_lap(self, car: Car) -> Int { @garages[Int(car.team)].lap(car.seat) }

// The garages have the scenario's plans, and each car has made just the stops that its garage has
// seen.
spec fn Simulation.agrees_with_garages(self) -> Bool {
  @garages.size == Team.all.size
    and (every team: Team { identical(@garages[Int(team)].plan, @scenario.plan(team)) })
    and every car: Car {
      @garage_lap(car) - 1 <= @race.laps_run(car) <= @garage_lap(car)
        and every lap in 1..=@race.laps_run(car) {
          (@race.lap(car, lap).stop is not none)
            == (lap < @garage_lap(car) and @scenario.plan(car.team).stops_on(car.seat, lap))
        }
    }
}

spec fn Simulation.has_started(self) -> Bool {
  every car: Car { @race.laps_run(car) >= 1 }
}

// A car may begin its next lap at this time: its slot's time on the grid, or when its last lap is
// done.
spec fn Simulation.is_due(self, car: Car, starts: Int) -> Bool {
  spec done = @race.laps_run(car)
  @garage_lap(car) == done + 1
    and if done == 0 {
      every slot, it in @scenario.grid { it != car or starts == 400 * slot }
    } else {
      starts == @race.lap(car, done).done()
    }
}

// This car has begun one more lap, and no other has.
spec fn Simulation.is_a_lap_on(self, before: Simulation, car: Car) -> Bool {
  identical(@scenario, before.scenario) and every it: Car {
    @race.laps_run(it) == before.race.laps_run(it) + (if it == car { 1 } else { 0 })
  }
}

// Teammates are never both waiting for tires, so the events only run out at the flag.
proof fn nobody_is_stranded(simulation: Simulation, car: Car) {
  require simulation.has_started()
  require simulation.event_for(car) is none and simulation.event_for(car.teammate()) is none
  claim simulation.race.laps_run(car) == simulation.scenario.laps

  if simulation.race.laps_run(car) < simulation.scenario.laps {
    garage.a_car_can_always_go_on(simulation.garages[Int(car.team)])
  }
}
