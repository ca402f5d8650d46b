// The things on the timeline that slide, and how far each can go.
import ./caution { Caution }
import ./field { Car }
import ./scenario { Change, Refusal, Scenario }
import ./stops

pub type Handle = stop(car: Car, lap: Int) | caution | caution_start | caution_end

// `blocked_by` is set if the tires, or a lap that's been run, kept a stop from going as far as it
// was pulled.
pub data Slide { change: Change, blocked_by: Refusal? = none }

// Slides a handle by a number of laps, or as many of them as it can go. It's none if the handle has
// gone, as it may have if the scenario changed during a drag.
pub fn slide(scenario: Scenario, handle: Handle, laps: Int) -> Slide? {
  if handle is :stop(car, lap) { return slide_stop(scenario, car, lap, lap + laps) }
  now = try scenario.caution
  caution = match handle {
    :caution_start => Caution { ..now, first: (now.first + laps).clamp(1, now.last) }
    :caution_end => Caution { ..now, last: (now.last + laps).clamp(now.first, scenario.laps) }
    else => now.moved_to(now.first + laps, scenario.laps)
  }

  Slide { change: :caution(caution) }
}

fn slide_stop(scenario: Scenario, car: Car, from: Int, wanted: Int) -> Slide? {
  plan = scenario.plan(car.team)
  if not plan.stops_on(car.seat, from) { return none }
  (earliest, latest) = stops.reach(plan, car.seat, from)
  var to = wanted.clamp(earliest, latest), blocked_by: Refusal? = none
  while refusal_of(scenario, :move_stop(car, from, to)) is some(refusal) {
    blocked_by = refusal
    to += if to > from { -1 } else { 1 }
  }

  Slide { change: :move_stop(car, from, to), blocked_by }
}

fn refusal_of(scenario: Scenario, change: Change) -> Refusal? {
  _ = scenario.after(change) catch refusal { return refusal }
  none
}
