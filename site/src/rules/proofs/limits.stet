// Why a race ends, and no time in it overflows.
part of simulation

const most_progress = 2 * 10 * max_laps

// Each event adds to this, and it can't pass `most_progress`, so the race ends.
spec fn Simulation.progress(self) -> Int {
  @race.cars.sum(laps => laps.size)
    + @garages.sum(garage => garage.lap(:first) + garage.lap(:second))
}

// No event takes as long as five minutes, so no time comes anywhere near overflowing.
spec fn Simulation.latest_time(self) -> Int {
  3600 + standing.max_gap_a_lap * @race.laps_run() + 300_000 * @progress()
}

spec fn Simulation.has_small_times(self) -> Bool {
  every car: Car {
    every number in @race.first_lap()..=@race.laps_begun(car) {
      spec lap = @race.lap(car, number)
      0 <= lap.starts <= lap.ends <= lap.done() <= @latest_time()
    }
  }
}

// Each of the ten cars has at most `max_laps` laps in the race, and as many in its garage.
proof fn is_bounded(simulation: Simulation) {
  claim 0 <= simulation.progress() <= most_progress

  prove every at in 0..10 {
    simulation.race.laps_begun(Car.all[at]) <= max_laps
      and simulation.race.cars[at].size <= max_laps
  }

  prove simulation.race.cars.sum(laps => laps.size) <= 10 * max_laps
  prove every garage in simulation.garages {
    0 <= garage.lap(:first) + garage.lap(:second) <= 2 * max_laps
  }
}

proof fn has_small_runs(simulation: Simulation, lap: Int) {
  require simulation.race.first_lap() <= lap <= simulation.scenario.laps
  claim every run in simulation.traffic[lap - 1].runs {
    0 <= run.pace <= run.ends <= simulation.latest_time()
  }

  prove every run in simulation.traffic[lap - 1].runs {
    0 <= run.pace <= run.ends <= simulation.latest_time()
  } by {
    prove simulation.has_recorded(lap, run)
  }
}

proof fn has_a_small_last_visit(simulation: Simulation, team: Team) {
  claim if simulation.garages[Int(team)].visits.last() is some(visit) {
    0 <= visit.leaves <= simulation.latest_time()
  }

  if simulation.garages[Int(team)].visits.last() is some(visit) {
    prove team.car(visit.seat).team == team and team.car(visit.seat).seat == visit.seat
  }
}

// No gap in a forecast is too wide for a scenario to keep.
pub spec fn has_gaps_that_can_be_kept(race: Race) -> Bool {
  every car: Car {
    every lap in race.first_lap()..=race.laps_begun(car) {
      0 <= race.lap(car, lap).done() <= standing.max_gap_a_lap * race.first_lap()
    }
  }
}
