// Chooses the tires for a new stop, so that splitting a stint takes just one click.
import ./field { Car }
import ./plan { Stint }
import ./scenario { Change, Scenario }
import ./simulation
import ./stops
import ./tires { TireSet }

// A stop at the end of `lap`, for whichever free set would cost the team least time. It's none if
// the car can't stop there, or no set is free.
pub fn at(scenario: Scenario, car: Car, lap: Int) -> Change? {
  // What's offered is a stop on that lap, and won't be refused. One is offered whenever any set
  // would do.
  spec can_stop = scenario.laps_run() < lap < scenario.laps
    and not scenario.plan(car.team).stops_on(car.seat, lap)
  claim if result is some(change) {
    can_stop and scenario.allows(change) and any set: TireSet { change == :add_stop(car, lap, set) }
  } else {
    not can_stop or every set: TireSet { not scenario.allows(:add_stop(car, lap, set)) }
  }

  plan = scenario.plan(car.team)
  if lap <= scenario.laps_run() or lap >= scenario.laps or plan.stops_on(car.seat, lap) {
    return none
  }

  choices = TireSet.all.map(set => stops.after_split(plan, car.seat, lap, set))
  free = choices.filter(stint => plan.clash(car.seat, stint) is none)
  var best = try free.min_by(stint => cost(scenario, car, stint))

  // Waiting is rare, and it takes a run of the race to find, so most splits only try one set.
  if waiting(scenario, car, best) > 0 {
    best = try free.min_by(stint => cost(scenario, car, stint) + waiting(scenario, car, stint))
  }

  :add_stop(car, lap, best.set)
}

// How long the team's cars would stand waiting for each other's tires, as one does if it's a lap or
// more ahead. The queue for the box explains up to one tire change of a wait.
fn waiting(scenario: Scenario, car: Car, stint: Stint) -> Int {
  split = scenario.after(:add_stop(car, stint.first - 1, stint.set)) catch _ {
    panic("the set is free")
  }

  race = simulation.run(split)
  [car, car.teammate()]
    .flat_map(it => race.cars[Int(it)].filter_map(lap => lap.stop))
    .sum(stop => max(stop.wait() - scenario.conditions.stop_time, 0))
}

// The stint's laps are priced as the last that the set runs. That counts the wear that they would
// add to any later stint on the same set.
fn cost(scenario: Scenario, car: Car, stint: Stint) -> Int {
  rubber = scenario.rubber(car.team, stint.set)
  planned = scenario.plan(car.team).laps_before(stint.set, scenario.laps + 1)
  List.filled_by(stint.laps(), at => rubber.lap_cost(planned + at)).sum()
}
