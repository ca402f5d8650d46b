// Pit under caution: every car that's nearly due brings its stop forward, while stops are cheap.
import ./field { Car }
import ./scenario { Scenario }
import ./tires { TireSet }

// How many laps early a car will stop.
pub const due_within = 10

// The caution's first lap that has yet to be run, if there's one.
pub fn pit_lap(scenario: Scenario) -> Int? {
  caution = try scenario.caution
  lap = max(caution.first, scenario.laps_run() + 1)
  if lap <= caution.last { lap } else { none }
}

// `left_out` has each car that's due, but whose teammate still needs the set that it would take.
pub data Reaction { brought_in: List<Car> = [], left_out: List<(Car, TireSet)> = [] }

// Moves each due car's stop to `lap`, which is the pit lap.
pub fn bring_in(edit scenario: Scenario, lap: Int) -> Reaction {
  require pit_lap(scenario) == lap

  var reaction = Reaction {}
  for car in Car.all {
    stop = due_stop(scenario, car, lap) else continue
    scenario.apply(:move_stop(car, stop, lap)) catch _ {
      reaction.left_out.push((car, scenario.set_on(car, stop + 1)))
      continue
    }

    reaction.brought_in.push(car)
  }

  reaction
}

// The stop that a car would bring forward to `lap`, if it's due.
fn due_stop(scenario: Scenario, car: Car, lap: Int) -> Int? {
  caution = try scenario.caution
  stop = try scenario.stops(car).first_where(it => it >= caution.first)
  if caution.last < stop <= lap + due_within { stop } else { none }
}
