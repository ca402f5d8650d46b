// What would happen if one stop were made a few laps earlier or later, with all else the same.
import ./field { Car }
import ./scenario { Refusal, Scenario }
import ./simulation
import ./stops

// How many laps to try on each side of the stop.
pub const spread = 4

// The car's positions on rejoining and at the flag, and its time for the race in milliseconds.
pub data Outcome { rejoins: Int, finishes: Int, race_time: Int }

pub type Verdict = possible(Outcome) | already_run | out_of_reach | blocked(Refusal)
pub data Alternative { key shift: Int, lap: Int, verdict: Verdict }

pub fn Alternative.outcome(self) -> Outcome? {
  if @verdict is :possible(outcome) { outcome } else { none }
}

// From the earliest to the latest, with the stop as it's planned in the middle. It's one that has
// yet to be made.
pub fn alternatives(scenario: Scenario, car: Car, stop: Int) -> List<Alternative> {
  List.filled_by(2 * spread + 1, at => {
    shift = at - spread
    Alternative { shift, lap: stop + shift, verdict: try_lap(scenario, car, stop, stop + shift) }
  })
}

fn try_lap(scenario: Scenario, car: Car, stop: Int, lap: Int) -> Verdict {
  require stop > scenario.laps_run()

  // A lap is called possible just when moving the stop there would be accepted.
  spec reach = stops.reach(scenario.plan(car.team), car.seat, stop)
  claim (result == :already_run) == (1 <= lap <= scenario.laps_run())
  claim result == :already_run or (result == :out_of_reach) == not (reach.0 <= lap <= reach.1)
  claim result == :out_of_reach
    or (result is :possible(_)) == scenario.allows(:move_stop(car, stop, lap))

  if scenario.has_run(lap) { return :already_run }
  (earliest, latest) = stops.reach(scenario.plan(car.team), car.seat, stop)
  if lap < earliest or lap > latest { return :out_of_reach }
  moved = scenario.after(:move_stop(car, stop, lap)) catch refusal { return :blocked(refusal) }
  race = simulation.run(moved)
  :possible(Outcome {
    rejoins: race.position(car, lap),
    finishes: race.finish(car),
    race_time: race.time(car, race.laps()),
  })
}

// The best finish wins, then the shortest race, and then the smallest change of plan.
pub fn best(alternatives: [Alternative]) -> Alternative? {
  claim if result is some(chosen) {
    alternatives.has(chosen) and chosen.outcome() is some(its) and every other in alternatives {
      if other.outcome() is some(theirs) {
        (its.finishes, its.race_time, chosen.shift.abs())
          <= (theirs.finishes, theirs.race_time, other.shift.abs())
      }
    }
  } else {
    every other in alternatives { other.outcome() is none }
  }

  ranked = alternatives.filter_map(it => it.outcome().map(outcome => (it, outcome)))
  (try ranked.min_by(
    ((it, outcome)) => (outcome.finishes, outcome.race_time, it.shift.abs(), it.shift)
  )).0
}
