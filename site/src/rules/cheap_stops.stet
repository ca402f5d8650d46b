// Pit under caution: every car that's nearly due brings its stop forward, while stops are cheap.
import ./field { Car, Team }
import ./scenario { Scenario }
import ./tires { TireSet }

// How many laps early a car will stop.
pub const due_within = 10

// The caution's first lap that has yet to be run, if there's one.
pub fn pit_lap(scenario: Scenario) -> Int? {
  claim never panics
  claim result is not some(found) or (scenario.is_caution(found) and not scenario.has_run(found))
  claim every other: Int {
    if scenario.is_caution(other) and not scenario.has_run(other) {
      result is some(found) and found <= other
    }
  }

  caution = try scenario.caution
  lap = max(caution.first, scenario.laps_run() + 1)
  if lap <= caution.last { lap } else { none }
}

// `left_out` has each car that's due, but whose teammate still needs the set that it would take.
pub data Reaction { brought_in: List<Car> = [], left_out: List<(Car, TireSet)> = [] }

// Moves each due car's stop to `lap`, which is the pit lap.
pub fn bring_in(edit scenario: Scenario, lap: Int) -> Reaction {
  require pit_lap(scenario) == lap
  claim never panics
  claim has_only_other_stints(scenario, old scenario)
  claim every car: Car { has_reacted(scenario, old scenario, result, car, lap) }

  // No car's tires change on a lap that has begun.
  claim every car: Car {
    every it in 1..=scenario.laps_run() + 1 {
      scenario.set_on(car, it) == (old scenario).set_on(car, it)
    }
  }

  var reaction = Reaction {}
  for at, car in Car.all {
    invariant has_only_other_stints(scenario, old scenario)
    invariant every it: Car {
      if Int(it) < at {
        has_reacted(scenario, old scenario, reaction, it, lap)
      } else {
        not reaction.brought_in.has(it)
          and not is_left_out(reaction, it)
          and keeps_its_plan(scenario, old scenario, it)
      }
    }

    proof is_judged_the_same(scenario, old scenario, reaction, car, lap)
    stop = due_stop(scenario, car, lap) else continue
    if bring_forward(edit scenario, car, stop, lap) {
      reaction.brought_in.push(car)
    } else {
      reaction.left_out.push((car, scenario.set_on(car, stop + 1)))
    }
  }

  reaction
}

// Returns false if the stop's set isn't free by `lap`.
fn bring_forward(edit scenario: Scenario, car: Car, stop: Int, lap: Int) -> Bool {
  proved require pit_lap(scenario) == lap and is_due(scenario, car, lap, stop)
  claim never panics
  claim result == is_set_free(old scenario, car, lap, stop)
  claim has_only_other_stints(scenario, old scenario)
  claim every it: Car {
    if result and it == car {
      stops_sooner(scenario, old scenario, car, lap, stop)
    } else {
      keeps_its_plan(scenario, old scenario, it)
    }
  }

  scenario.apply(:move_stop(car, stop, lap)) catch _ { return false }
  true
}

// The stop that a car would bring forward to `lap`, if it's due.
fn due_stop(scenario: Scenario, car: Car, lap: Int) -> Int? {
  proved require pit_lap(scenario) == lap
  claim never panics
  claim every it: Int { (result == it) == is_due(scenario, car, lap, it) }

  caution = try scenario.caution
  stop = scenario.plan(car.team).stint_at(car.seat, caution.first).last
  if caution.last < stop <= lap + due_within and stop < scenario.laps { stop } else { none }
}

// The rest are for the claims.

// The two are the same race, apart from the cars' stints.
spec fn has_only_other_stints(after: Scenario, before: Scenario) -> Bool {
  after.is_same_apart_from_tires(before) and every team: Team {
    every set: TireSet { after.rubber(team, set) == before.rubber(team, set) }
  }
}

// The car has no stop under the caution, and `stop` is its first after it, at most ten laps after
// the pit lap.
spec fn is_due(scenario: Scenario, car: Car, lap: Int, stop: Int) -> Bool {
  plan = scenario.plan(car.team)
  (every it in 1..=scenario.laps {
    not (scenario.is_caution(it) and plan.stops_on(car.seat, it))
  })
    and lap < stop <= lap + 10
    and plan.stops_on(car.seat, stop)
    and every it in lap..stop { not plan.stops_on(car.seat, it) }
}

// The teammate doesn't have the set for this stop at any time from the pit lap until the stop.
spec fn is_set_free(scenario: Scenario, car: Car, lap: Int, stop: Int) -> Bool {
  every it in lap..=stop {
    scenario.set_on(car.teammate(), it) != scenario.set_on(car, stop + 1)
  }
}

spec fn is_left_out(reaction: Reaction, car: Car) -> Bool {
  any it in reaction.left_out { it.0 == car }
}

spec fn keeps_its_plan(after: Scenario, before: Scenario, car: Car) -> Bool {
  every it in 1..=before.laps { after.set_on(car, it) == before.set_on(car, it) }
}

// The set that was to go on at `stop` goes on at `lap`, and the car's plan is otherwise the same.
spec fn stops_sooner(after: Scenario, before: Scenario, car: Car, lap: Int, stop: Int) -> Bool {
  every it in 1..=before.laps {
    after.set_on(car, it) == before.set_on(car, if lap < it <= stop { stop + 1 } else { it })
  }
}

// A due car is brought in if its set is free, and is left out if it isn't. Only one that's brought
// in has a new plan.
spec fn has_reacted(
  after: Scenario,
  before: Scenario,
  reaction: Reaction,
  car: Car,
  lap: Int,
) -> Bool {
  (is_in, is_out) = (reaction.brought_in.has(car), is_left_out(reaction, car))
  stop = due_stop(before, car, lap)
    else return not is_in and not is_out and keeps_its_plan(after, before, car)
  if not is_set_free(before, car, lap, stop) {
    return is_out and not is_in and keeps_its_plan(after, before, car)
  }

  is_in and not is_out and stops_sooner(after, before, car, lap, stop)
}

// A teammate that comes in neither frees a car's set nor takes it, so it doesn't matter which of
// the two is moved first.
proof fn is_judged_the_same(
  after: Scenario,
  before: Scenario,
  reaction: Reaction,
  car: Car,
  lap: Int,
) {
  require pit_lap(before) == lap and has_only_other_stints(after, before)
  require keeps_its_plan(after, before, car)
  require keeps_its_plan(after, before, car.teammate())
    or has_reacted(after, before, reaction, car.teammate(), lap)
  claim due_stop(after, car, lap) == due_stop(before, car, lap)
  claim if due_stop(before, car, lap) is some(stop) {
    is_set_free(after, car, lap, stop) == is_set_free(before, car, lap, stop)
  }
}

// A second press straight after the first brings nobody in, and so changes nothing.
pub proof fn a_second_press_does_nothing(
  before: Scenario,
  once: Scenario,
  first: Reaction,
  twice: Scenario,
  second: Reaction,
  lap: Int,
) {
  require pit_lap(before) == lap
  require has_only_other_stints(once, before) and has_only_other_stints(twice, once)
  require every car: Car { has_reacted(once, before, first, car, lap) }
  require every car: Car { has_reacted(twice, once, second, car, lap) }
  claim every car: Car {
    not second.brought_in.has(car) and keeps_its_plan(twice, once, car)
  }

  prove every car: Car { not second.brought_in.has(car) } by {
    if first.brought_in.has(car) {
      prove once.plan(car.team).stops_on(car.seat, lap)
    } else {
      is_judged_the_same(once, before, first, car, lap)
    }
  }
}
