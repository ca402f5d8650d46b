// How old each car's tires are, and so how long its laps take on a clear circuit.
part of scenario

// The lap of a car that has no deficit, on tires that cost nothing.
pub const best_lap = 80_000

// How old a car's tires are as it begins a lap.
pub fn Scenario.tire_age(self, car: Car, lap: Int) -> Int {
  require 1 <= lap <= @laps
  claim never panics

  // That's the set's laps before the race, and every earlier lap that either of the team's cars did
  // on it.
  spec fitted = @set_on(car, lap)
  claim result
    == @rubber(car.team, fitted).used_laps
      + @laps_run_on(car, fitted, lap - 1)
      + @laps_run_on(car.teammate(), fitted, lap - 1)

  set = @set_on(car, lap)
  @rubber(car.team, set).age(@plan(car.team).laps_before(set, lap))
}

// How many of its first `laps` laps a car runs on a set.
pub spec fn Scenario.laps_run_on(self, car: Car, set: TireSet, laps: Int) -> Int {
  require 0 <= laps <= @laps

  if laps == 0 { return 0 }
  @laps_run_on(car, set, laps - 1) + (if @set_on(car, laps) == set { 1 } else { 0 })
}

// How long a lap would take a car if it had the circuit to itself.
pub fn Scenario.clear_lap(self, car: Car, lap: Int) -> Int {
  require 1 <= lap <= @laps
  claim never panics

  // A lap pays for the set's age, and for no other wear.
  spec rubber = @rubber(car.team, @set_on(car, lap))
  claim result == 80_000 + @deficit(car) + rubber.pace + rubber.wear_rate * @tire_age(car, lap)
  claim best_lap <= result <= 250_000

  set = @set_on(car, lap)
  raced_laps = @plan(car.team).laps_before(set, lap)
  best_lap + @deficit(car) + @rubber(car.team, set).lap_cost(raced_laps)
}

// Handing a set over, or resting it, never makes it younger or faster.
pub proof fn no_set_gets_fresher(
  scenario: Scenario,
  one: Car,
  earlier: Int,
  other: Car,
  later: Int,
) {
  require one.team == other.team and 1 <= earlier < later <= scenario.laps
  require scenario.set_on(one, earlier) == scenario.set_on(other, later)
  claim scenario.tire_age(other, later) > scenario.tire_age(one, earlier)
  claim scenario.clear_lap(other, later) - scenario.deficit(other)
    >= scenario.clear_lap(one, earlier) - scenario.deficit(one)

  // The earlier lap adds to the set's age, and the laps after it take nothing away.
  plan.wear_is_kept(scenario.plan(one.team), scenario.set_on(one, earlier), earlier)
  plan.wear_only_grows(scenario.plan(one.team), scenario.set_on(one, earlier), earlier + 1, later)
}
