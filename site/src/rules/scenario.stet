// Everything that the strategist has decided or assumed about a race. It's what the page saves,
// and what Undo brings back. Times are in milliseconds.
import json { Json }
import ./caution { Caution }
import ./field { Car, Team }
import ./plan { Clash, Plan, Stint }
import ./setup { Conditions, Deficit, RaceLaps }
import ./simulation
import ./standing { Standing, TypedGap, max_gap_a_lap }
import ./stops
import ./tires { Rubber, TireSet }

part scenario/pace, scenario/changes, scenario/refusals, scenario/meanings

// `past` has a standing for each lap that has been run. The private lists are in the order of
// `Team.all`, `Car.all` and `TireSet.all`.
pub type Scenario {
  pub readonly laps: RaceLaps,
  pub readonly caution: Caution? = none,
  pub readonly grid: List<Car>,
  pub readonly past: List<Standing> = [],
  pub conditions: Conditions = Conditions {},
  plans: List<Plan>,
  deficits: List<Deficit>,
  racks: List<List<Rubber>>,
}
  claim @plans.size == Team.all.size and every plan in @plans { plan.laps() == @laps }
  claim @racks.size == Team.all.size and every rack in @racks { rack.size == TireSet.all.size }
  claim @deficits.size == Car.all.size
  claim @grid.size == Car.all.size and every car in Car.all { @grid.has(car) }
  claim if @caution is some(caution) { caution.last <= @laps }
  claim @past.size < @laps
  claim every at, kept in @past {
    every gap in kept.gaps { 0 <= gap <= max_gap_a_lap * (at + 1) }
  }

pub Scenario is Json

// Equal cars, which all run to the flag on mediums.
pub fn Scenario.new(laps: RaceLaps) -> Scenario {
  Scenario {
    laps,
    grid: Car.all,
    plans: List.filled(Team.all.size, Plan(laps, :m1, :m2)),
    deficits: List.filled(Car.all.size, 0),
    racks: List.filled(Team.all.size, TireSet.all.map(set => Rubber(set.compound))),
  }
}

pub fn Scenario.plan(self, team: Team) -> read Plan { @plans[Int(team)] }

pub fn Scenario.rubber(self, team: Team, set: TireSet) -> Rubber { @racks[Int(team)][Int(set)] }

pub fn Scenario.deficit(self, car: Car) -> Deficit { @deficits[Int(car)] }

pub fn Scenario.laps_run(self) -> Size { @past.size }

// Whether a lap is over, with any stop at the end of it.
pub fn Scenario.has_run(self, lap: Int) -> Bool { 1 <= lap <= @laps_run() }

pub fn Scenario.standing(self, lap: Int) -> read Standing {
  require @has_run(lap)

  @past[lap - 1]
}

pub fn Scenario.stints(self, car: Car) -> List<Stint> {
  claim result.sum(stint => stint.laps()) == @laps
  claim every stint in result { @plan(car.team).is_stint(car.seat, stint) }

  @plan(car.team).stints(car.seat)
}

pub fn Scenario.stops(self, car: Car) -> List<Int> { @plan(car.team).stops(car.seat) }

pub fn Scenario.set_on(self, car: Car, lap: Int) -> TireSet {
  require 1 <= lap <= @laps
  claim never panics

  @plan(car.team).set_on(car.seat, lap)
}

pub fn Scenario.is_caution(self, lap: Int) -> Bool {
  claim result == (@caution is some(period) and any it in period.first..=period.last { it == lap })

  @caution is some(caution) and caution.first <= lap <= caution.last
}

// The two are the same race, apart from the cars' stints and the figures of the tire sets.
pub spec fn Scenario.is_same_apart_from_tires(self, other: Scenario) -> Bool {
  @laps == other.laps
    and @caution == other.caution
    and @grid == other.grid
    and identical(@past, other.past)
    and @conditions == other.conditions
    and every car: Car { @deficit(car) == other.deficit(car) }
}
