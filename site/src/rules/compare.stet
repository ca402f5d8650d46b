// What would happen if one stop were made a few laps earlier or later, with all else the same.
import ./field { Car }
import ./plan { Clash }
import ./scenario { Scenario }
import ./simulation
import ./stops

// How many laps to try on each side of the stop.
pub const spread = 4

// The car's positions on rejoining and at the flag, and its time for the race in milliseconds.
pub data Outcome { rejoins: Int, finishes: Int, race_time: Int }

pub type Verdict = possible(Outcome) | out_of_reach | blocked(Clash)
pub data Alternative { key shift: Int, lap: Int, verdict: Verdict }

pub fn Alternative.outcome(self) -> Outcome? {
  if @verdict is :possible(outcome) { outcome } else { none }
}

// From the earliest to the latest, with the stop as it's planned in the middle.
pub fn alternatives(scenario: Scenario, car: Car, stop: Int) -> List<Alternative> {
  List.filled_by(2 * spread + 1, at => {
    shift = at - spread
    Alternative { shift, lap: stop + shift, verdict: try_lap(scenario, car, stop, stop + shift) }
  })
}

fn try_lap(scenario: Scenario, car: Car, stop: Int, lap: Int) -> Verdict {
  (earliest, latest) = stops.reach(scenario.plan(car.team), car.seat, stop)
  if lap < earliest or lap > latest { return :out_of_reach }
  moved = scenario.after(:move_stop(car, stop, lap)) catch clash { return :blocked(clash) }
  race = simulation.run(moved)
  :possible(Outcome {
    rejoins: race.position(car, lap),
    finishes: race.finish(car),
    race_time: race.time(car, race.laps()),
  })
}

// The best finish wins, then the shortest race, and then the smallest change of plan.
pub fn best(alternatives: [Alternative]) -> Alternative? {
  ranked = alternatives.filter_map(it => it.outcome().map(outcome => {
    (outcome.finishes, outcome.race_time, it.shift.abs(), it.shift)
  }))

  shift = (try ranked.min()).3
  alternatives.first_where(it => it.shift == shift)
}
