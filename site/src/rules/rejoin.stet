// The traffic that a car meets when it comes out of the pits. Times are in milliseconds.
import ./field { Car }
import ./race { Race, Stop }
import ./scenario { Scenario }
import ./tires { TireSet }
import ./traffic { Traffic }

// How far up and down the road the preview looks.
pub const horizon = 5000

// Another car, as ours rejoins. `lead` is how far ahead it is on the road, and is negative if it's
// behind. `advantage` is how much faster ours is on the lap that's beginning. `can_pass` says
// whether whichever of the two is behind is fast enough, and free, to pass the other.
pub data Neighbor {
  key car: Car,
  lead: Int,
  is_ahead: Bool,
  laps_ahead: Int,
  set: TireSet,
  tire_age: Int,
  advantage: Int,
  can_pass: Bool,
}

// The time that one car costs another by staying in front of it.
pub data Holdup { key car: Car, laps: Int, loss: Int }

// `ahead` and `behind` are the next cars in the race, however far away. `nearby` has every car
// within the horizon on the road, from the front, even if it's on another lap. `holdups` covers the
// whole new stint, with the worst first.
pub data Rejoin {
  car: Car,
  lap: Int,
  stop: Stop,
  position_before: Int,
  position: Int,
  ahead: Neighbor?,
  behind: Neighbor?,
  nearby: List<Neighbor>,
  holdups: List<Holdup>,
}

// `race` is the one that `scenario` gives, and the car stops at the end of `lap`, which has yet to
// be run.
pub fn at_stop(scenario: Scenario, race: Race, car: Car, lap: Int) -> Rejoin {
  stop = race.lap(car, lap).stop else panic("the car doesn't stop on this lap")
  order = race.order(lap)
  position = race.position(car, lap)
  others = Car.all.filter(other => other != car)
  on_the_road = others
    .map(other => neighbor(scenario, race, car, lap, other, nearest_lap(race, other, stop.rejoins)))
    .sorted_by(it => race.turn_after(it.car, lap + it.laps_ahead))

  Rejoin {
    car,
    lap,
    stop,
    position_before: 1 + others.count(other => comes_in_ahead(race, lap, other, car)),
    position,
    ahead: order.get(position - 2).map(other => neighbor(scenario, race, car, lap, other, lap)),
    behind: order.get(position).map(other => neighbor(scenario, race, car, lap, other, lap)),
    nearby: on_the_road.filter(it => it.lead.abs() <= horizon),
    holdups: holdups(scenario, race, car, lap),
  }
}

fn comes_in_ahead(race: Race, lap: Int, other: Car, car: Car) -> Bool {
  race.turn(other, lap, race.lap(other, lap).ends) < race.turn(car, lap, race.lap(car, lap).ends)
}

// The lap that a car finishes closest to `time`, among those that the forecast carries on from.
fn nearest_lap(race: Race, car: Car, time: Int) -> Int {
  first = max(race.laps_run(), 1)
  var nearest = first
  for lap in first + 1..race.laps() {
    if (race.time(car, lap) - time).abs() < (race.time(car, nearest) - time).abs() { nearest = lap }
  }

  nearest
}

fn neighbor(
  scenario: Scenario,
  race: Race,
  car: Car,
  lap: Int,
  other: Car,
  their_lap: Int,
) -> Neighbor {
  (ours, theirs) = (race.lap(car, lap + 1), race.lap(other, their_lap + 1))
  lead = ours.starts - theirs.starts
  is_ahead = race.turn_after(other, their_lap) < race.turn_after(car, lap)
  rules = Traffic(scenario.conditions.passing_margin, scenario.is_caution(lap + 1))
  Neighbor {
    car: other,
    lead,
    is_ahead,
    laps_ahead: their_lap - lap,
    set: scenario.set_on(other, their_lap + 1),
    tire_age: scenario.tire_age(other, their_lap + 1),
    advantage: theirs.pace - ours.pace,
    can_pass: if is_ahead {
      rules.can_pass(ours.pace, theirs.pace)
    } else {
      rules.can_pass(theirs.pace, ours.pace)
    },
  }
}

// Laps under caution are left out, since there it's the safety car that sets the pace.
fn holdups(scenario: Scenario, race: Race, car: Car, stop: Int) -> List<Holdup> {
  stint = scenario.plan(car.team).stint_at(car.seat, stop + 1)
  var found = Map<Car, Holdup>()
  for number in stint.first..=stint.last {
    lap = race.lap(car, number)
    if scenario.is_caution(number) { continue }
    blocker = lap.held_by else continue
    edit holdup = found.get_or_insert(blocker, Holdup { car: blocker, laps: 0, loss: 0 })
    holdup.laps += 1
    holdup.loss += lap.ends - lap.starts - lap.pace
  }

  found.values().sorted_by(holdup => -holdup.loss)
}
