// Where each car is at any moment of a race. The simulation only times whole laps and stops, so
// this fills in between them at a steady speed. Distances are in laps, and times in milliseconds.
import ./field { Car }
import ./race { Lap, Race }
import ./scenario { best_lap }

// The pit lane runs for this much of a lap on each side of the line, and the boxes are at the line.
pub const pit_reach = 0.06

// How far short of its box a car stands while it waits for its teammate.
const queue_distance = 0.012

data Waypoint { time: F64, distance: F64, is_in_pits: Bool = false }

// It begins at the end of the laps that have been run. Cars that are level are in `tie_order`.
pub type Replay {
  laps_run: Int,
  routes: List<List<Waypoint>>,
  leader_times: List<F64>,
  tie_order: List<Car>,
}

// `gap` is how long ago the leader passed the same spot.
pub data Place { key car: Car, distance: F64, is_in_pits: Bool, gap: Int }

pub fn Replay.new(race: Race) -> Replay {
  laps_run = race.laps_run()
  Replay {
    laps_run,
    routes: race.cars.map(laps => route(laps_run, laps)),
    leader_times: List.filled_by(
      race.laps() - laps_run + 1,
      at => F64(race.leader_time(laps_run + at)),
    ),
    tie_order: if laps_run == 0 { Car.all } else { race.order(laps_run) },
  }
}

// A waypoint's `is_in_pits` holds until the next one.
fn route(laps_run: Int, laps: [Lap]) -> List<Waypoint> {
  var points = approach(laps_run, laps[0])
  for at, lap in laps {
    (line, lane_time) = (F64(laps_run + at + 1), pit_reach * F64(lap.ends - lap.starts))
    if at > 0 and laps[at - 1].stop is not none {
      points.push(Waypoint { time: F64(lap.starts) + lane_time, distance: line - 1.0 + pit_reach })
    }

    if lap.stop is some(stop) {
      stands_at = if stop.wait() > 0 { line - queue_distance } else { line }
      points.extend([
        in_pits(F64(lap.ends) - lane_time, line - pit_reach),
        in_pits(F64(stop.arrives), stands_at),
        in_pits(F64(stop.starts), stands_at),
        in_pits(F64(stop.starts + 500), line),
        in_pits(F64(stop.leaves), line),
      ])
    } else {
      points.push(Waypoint { time: F64(lap.ends), distance: line })
    }
  }

  points
}

// How a car comes up to begin its first lap. In a race that's under way they all do so at one
// speed, which keeps them in the order of their gaps.
fn approach(laps_run: Int, first: Lap) -> List<Waypoint> {
  if laps_run == 0 {
    return [Waypoint { time: 0.0, distance: -F64(first.starts) / F64(first.ends - first.starts) }]
  }

  [
    Waypoint { time: F64(first.starts - best_lap), distance: F64(laps_run - 1) },
    Waypoint { time: F64(first.starts), distance: F64(laps_run) },
  ]
}

fn in_pits(time: F64, distance: F64) -> Waypoint { Waypoint { time, distance, is_in_pits: true } }

// The time when the race has run for this many laps, going by whoever leads.
pub fn Replay.time_after(self, laps: F64) -> F64 {
  onward = laps - F64(@laps_run)
  whole = onward.floor().to_int_clamped(0, @leader_times.size - 2)
  (from, to) = (@leader_times[whole], @leader_times[whole + 1])
  from + (to - from) * (onward - F64(whole)).clamp(0.0, 1.0)
}

// The reverse of `time_after`.
pub fn Replay.laps_at(self, time: F64) -> F64 {
  whole = (@leader_times.partition_point(it => it <= time) - 1).clamp(0, @leader_times.size - 2)
  (from, to) = (@leader_times[whole], @leader_times[whole + 1])
  F64(@laps_run + whole) + ((time - from) / (to - from)).clamp(0.0, 1.0)
}

// Every car, from the leader back.
pub fn Replay.places(self, time: F64) -> List<Place> {
  var places = @tie_order.map(car => {
    spot = between(@routes[Int(car)], time, point => point.time)
    Place { car, distance: spot.distance, is_in_pits: spot.is_in_pits, gap: 0 }
  })

  places.sort_with((one, other) => one.distance > other.distance)
  leader = @routes[Int(places[0].car)]
  for edit place in places[1..] {
    passed = between(leader, place.distance, point => point.distance).time
    place.gap = (time - passed).round().to_int_clamped(0, Int.max_value())
  }

  places
}

// The spot on a route where `measure` has this value. Past either end, the route's first or last
// stretch is carried on.
fn between(route: [Waypoint], value: F64, measure: fn(Waypoint) -> F64) -> Waypoint {
  next = route.partition_point(point => measure(point) <= value).clamp(1, route.size - 1)
  (from, to) = (route[next - 1], route[next])
  share = (value - measure(from)) / (measure(to) - measure(from))
  Waypoint {
    time: from.time + (to.time - from.time) * share,
    distance: from.distance + (to.distance - from.distance) * share,
    is_in_pits: from.is_in_pits,
  }
}
