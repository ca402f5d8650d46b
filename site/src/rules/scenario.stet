// Everything that the strategist has decided or assumed about a race. It's what the page saves,
// and what Undo brings back. Times are in milliseconds.
import json { Json }
import ./caution { Caution }
import ./field { Car, Team }
import ./plan { Clash, Plan, Stint }
import ./setup { Conditions, Deficit, RaceLaps }
import ./simulation
import ./standing { Standing, TypedGap, max_gap_a_lap }
import ./stops
import ./tires { Rubber, TireSet }

// The lap of a car that has no deficit, on tires that cost nothing.
pub const best_lap = 80_000

// `past` has a standing for each lap that has been run. The private lists are in the order of
// `Team.all`, `Car.all` and `TireSet.all`.
pub type Scenario {
  pub readonly laps: RaceLaps,
  pub readonly caution: Caution? = none,
  pub readonly grid: List<Car>,
  pub readonly past: List<Standing> = [],
  pub conditions: Conditions = Conditions {},
  plans: List<Plan>,
  deficits: List<Deficit>,
  racks: List<List<Rubber>>,
}
  claim @plans.size == Team.all.size and every plan in @plans { plan.laps() == @laps }
  claim @racks.size == Team.all.size and every rack in @racks { rack.size == TireSet.all.size }
  claim @deficits.size == Car.all.size
  claim @grid.size == Car.all.size and every car in Car.all { @grid.has(car) }
  claim if @caution is some(caution) { caution.last <= @laps }
  claim @past.size < @laps
  claim every at, kept in @past {
    every gap in kept.gaps { 0 <= gap <= max_gap_a_lap * (at + 1) }
  }

pub Scenario is Json

// Equal cars, which all run to the flag on mediums.
pub fn Scenario.new(laps: RaceLaps) -> Scenario {
  Scenario {
    laps,
    grid: Car.all,
    plans: List.filled(Team.all.size, Plan(laps, :m1, :m2)),
    deficits: List.filled(Car.all.size, 0),
    racks: List.filled(Team.all.size, TireSet.all.map(set => Rubber(set.compound))),
  }
}

pub fn Scenario.plan(self, team: Team) -> read Plan { @plans[Int(team)] }

pub fn Scenario.rubber(self, team: Team, set: TireSet) -> Rubber { @racks[Int(team)][Int(set)] }

pub fn Scenario.deficit(self, car: Car) -> Deficit { @deficits[Int(car)] }

pub fn Scenario.laps_run(self) -> Size { @past.size }

// Whether a lap is over, with any stop at the end of it.
pub fn Scenario.has_run(self, lap: Int) -> Bool { 1 <= lap <= @laps_run() }

pub fn Scenario.standing(self, lap: Int) -> read Standing {
  require @has_run(lap)

  @past[lap - 1]
}

pub fn Scenario.stints(self, car: Car) -> List<Stint> {
  claim result.sum(stint => stint.laps()) == @laps
  claim every stint in result { @plan(car.team).is_stint(car.seat, stint) }

  @plan(car.team).stints(car.seat)
}

pub fn Scenario.stops(self, car: Car) -> List<Int> { @plan(car.team).stops(car.seat) }

pub fn Scenario.set_on(self, car: Car, lap: Int) -> TireSet {
  require 1 <= lap <= @laps
  claim never panics

  @plan(car.team).set_on(car.seat, lap)
}

// How old a car's tires are as it begins a lap.
pub fn Scenario.tire_age(self, car: Car, lap: Int) -> Int {
  require 1 <= lap <= @laps
  claim never panics

  // That's the set's laps before the race, and every earlier lap that either of the team's cars did
  // on it.
  spec fitted = @set_on(car, lap)
  claim result
    == @rubber(car.team, fitted).used_laps
      + @laps_run_on(car, fitted, lap - 1)
      + @laps_run_on(car.teammate(), fitted, lap - 1)

  set = @set_on(car, lap)
  @rubber(car.team, set).age(@plan(car.team).laps_before(set, lap))
}

// How many of its first `laps` laps a car runs on a set.
pub spec fn Scenario.laps_run_on(self, car: Car, set: TireSet, laps: Int) -> Int {
  require 0 <= laps <= @laps

  if laps == 0 { return 0 }
  @laps_run_on(car, set, laps - 1) + (if @set_on(car, laps) == set { 1 } else { 0 })
}

// How long a lap would take a car if it had the circuit to itself.
pub fn Scenario.clear_lap(self, car: Car, lap: Int) -> Int {
  require 1 <= lap <= @laps
  claim never panics

  // A lap pays for the set's age, and for no other wear.
  spec rubber = @rubber(car.team, @set_on(car, lap))
  claim result == 80_000 + @deficit(car) + rubber.pace + rubber.wear_rate * @tire_age(car, lap)
  claim best_lap <= result <= 250_000

  set = @set_on(car, lap)
  raced_laps = @plan(car.team).laps_before(set, lap)
  best_lap + @deficit(car) + @rubber(car.team, set).lap_cost(raced_laps)
}

// Handing a set over, or resting it, never makes it younger or faster.
pub proof fn no_set_gets_fresher(
  scenario: Scenario,
  one: Car,
  earlier: Int,
  other: Car,
  later: Int,
) {
  require one.team == other.team and 1 <= earlier < later <= scenario.laps
  require scenario.set_on(one, earlier) == scenario.set_on(other, later)
  claim scenario.tire_age(other, later) > scenario.tire_age(one, earlier)
  claim scenario.clear_lap(other, later) - scenario.deficit(other)
    >= scenario.clear_lap(one, earlier) - scenario.deficit(one)

  // The earlier lap adds to the set's age, and the laps after it take nothing away.
  plan.wear_is_kept(scenario.plan(one.team), scenario.set_on(one, earlier), earlier)
  plan.wear_only_grows(scenario.plan(one.team), scenario.set_on(one, earlier), earlier + 1, later)
}

pub fn Scenario.is_caution(self, lap: Int) -> Bool {
  claim result == (@caution is some(period) and any it in period.first..=period.last { it == lap })

  @caution is some(caution) and caution.first <= lap <= caution.last
}

pub type Change =
  | add_stop(car: Car, lap: Int, set: TireSet)
  | move_stop(car: Car, from: Int, to: Int)
  | remove_stop(car: Car, lap: Int)
  | change_set(car: Car, lap: Int, set: TireSet)
  | caution(Caution?)
  | laps(RaceLaps)
  | conditions(Conditions)
  | deficit(car: Car, deficit: Deficit)
  | rubber(team: Team, set: TireSet, rubber: Rubber)
  | grid_slot(car: Car, slot: Int)
  | laps_run(Int)
  | gap(car: Car, gap: TypedGap)

// Why a change isn't made. It's `outdated` if it names a lap or a stop that's no longer there. The
// cases after that would change what has already happened in the race.
pub type Refusal =
  | clash(Clash)
  | outdated
  | too_short(laps_run: Int)
  | already_run(lap: Int)
  | already_fitted(set: TireSet)
  | cannot_keep(set: TireSet)
  | already_started

// Fails with a `Refusal` if the tires aren't free, if the change would rewrite the past, or if it
// was meant for another scenario.
pub fn Scenario.apply(edit self, change: Change) {
  claim never panics
  claim succeeds == (old self).allows(change)
  claim if fails { identical(self, old self) } else { @follows_from(old self, change) }

  // An edit to one car's stints never touches another car's, even its teammate's. Only a change of
  // distance reaches every car, and that keeps the laps that are still in the race.
  claim every car: Car {
    every lap in 1..=min(@laps, old @laps) {
      change.is_to_stints_of(car) or @set_on(car, lap) == (old self).set_on(car, lap)
    }
  }

  // Once a lap has been run, nothing changes the grid, a stop that's been made, or the set on any
  // lap that has begun.
  claim if old @laps_run() > 0 {
    @grid == old @grid and @laps > old @laps_run() and every car: Car {
      every lap in 1..=old @laps_run() + 1 { @set_on(car, lap) == (old self).set_on(car, lap) }
    }
  }

  // A lap keeps its gaps unless the race is taken back before it, or it's the last and one is
  // typed.
  claim every lap in 1..=old @laps_run() {
    (change is :laps_run(laps) and laps < lap)
      or (change is :gap(_, _) and lap == old @laps_run())
      or (@has_run(lap) and identical(@standing(lap), (old self).standing(lap)))
  }

  if @is_outdated(change) { fail Refusal.outdated }
  if @refusal_for_the_past(change) is some(refusal) { fail refusal }
  match change {
    :add_stop(car, lap, set) => stops.add(edit @plans[Int(car.team)], car.seat, lap, set)
    // allow(slow-guard): checking the move only reads the two stints beside the stop.
    :move_stop(car, from, to) => stops.move(edit @plans[Int(car.team)], car.seat, from, to)
    :remove_stop(car, lap) => stops.remove(edit @plans[Int(car.team)], car.seat, lap)
    :change_set(car, lap, set) => stops.change_set(edit @plans[Int(car.team)], car.seat, lap, set)
    :caution(caution) => @caution = caution.map(it => it.moved_to(it.first, @laps))
    :laps(laps) => @resize(laps)
    :conditions(conditions) => @conditions = conditions
    :deficit(car, deficit) => @deficits[Int(car)] = deficit
    :rubber(team, set, rubber) => @racks[Int(team)][Int(set)] = rubber
    :grid_slot(car, slot) => @move_on_grid(car, slot)
    :laps_run(laps) => @past = @standings_to(laps)
    :gap(car, gap) => @past[@laps_run() - 1].gaps[Int(car)] = gap
  } catch clash {
    fail Refusal.clash(clash)
  }
}

fn Scenario.is_outdated(self, change: Change) -> Bool {
  match change {
    :add_stop(car, lap, _) => lap < 1 or lap >= @laps or @plan(car.team).stops_on(car.seat, lap)
    :move_stop(car, from, to) => {
      if not @plan(car.team).stops_on(car.seat, from) { return true }
      (earliest, latest) = stops.reach(@plan(car.team), car.seat, from)
      to < earliest or to > latest
    }
    :remove_stop(car, lap) => not @plan(car.team).stops_on(car.seat, lap)
    :change_set(_, lap, _) => lap < 1 or lap > @laps
    :grid_slot(_, slot) => slot < 0 or slot >= @grid.size
    :laps_run(laps) => laps < 0 or laps >= @laps
    :gap(_, _) => @laps_run() == 0
    else => false
  }
}

fn Scenario.refusal_for_the_past(self, change: Change) -> Refusal? {
  proved require @has_place_for(change)
  claim never panics

  if @laps_run() == 0 { return none }
  match change {
    :add_stop(_, lap, _) | :remove_stop(_, lap) if @has_run(lap) => :already_run(lap)
    :move_stop(_, from, to) if from != to and @has_run(from) => :already_run(from)
    :move_stop(_, from, to) if from != to and @has_run(to) => :already_run(to)
    :remove_stop(car, lap) if @has_begun_stint(car, lap) => {
      stint = stops.staying_out(@plan(car.team), car.seat, lap)
      @plan(car.team).clash(car.seat, stint).map(_ => Refusal.cannot_keep(stint.set))
    }
    :change_set(car, lap, set) if @has_begun_stint(car, lap) and set != @set_on(car, lap) =>
      :already_fitted(@set_on(car, lap))
    :laps(laps) if laps <= @laps_run() => :too_short(@laps_run())
    :grid_slot(_, _) => :already_started
    else => none
  }
}

// Whether the set for the stint that `lap` is in has been fitted.
fn Scenario.has_begun_stint(self, car: Car, lap: Int) -> Bool {
  @plan(car.team).stint_at(car.seat, lap).first <= @laps_run() + 1
}

// The scenario as it would be after a change.
pub fn Scenario.after(self, change: Change) -> Scenario {
  claim never panics
  claim succeeds == @allows(change)
  claim if succeeds { result.follows_from(self, change) }

  var changed = self
  changed.apply(change)
  changed
}

fn Scenario.resize(edit self, laps: RaceLaps) {
  require laps > @laps_run()

  for edit plan in @plans { plan.resize(laps) }
  @laps = laps
  @caution = @caution.map(it => it.moved_to(it.first, laps))
}

// The standings after the first `laps` laps: those that were kept, and then the forecast's.
fn Scenario.standings_to(self, laps: Int) -> List<Standing> {
  require 0 <= laps < @laps
  claim never panics
  claim result.size == laps
  claim every at, kept in result {
    identical(
      kept,
      if at < @laps_run() { @past[at] } else { simulation.run(self).standing(at + 1) },
    )
  }

  claim every at, kept in result {
    every gap in kept.gaps { 0 <= gap <= max_gap_a_lap * (at + 1) }
  }

  if laps <= @laps_run() { return @past[..laps] }
  race = simulation.run(self)
  List.filled_by(laps, at => if at < @laps_run() { @past[at] } else { race.standing(at + 1) })
}

// Slots count from 0, which is pole position.
fn Scenario.move_on_grid(edit self, car: Car, slot: Int) {
  require 0 <= slot < @grid.size
  claim @follows_from(old self, :grid_slot(car, slot))

  from = @grid.find(car) else panic("every car is on the grid")
  spec before = @grid
  spec others = @grid[..from] + @grid[from + 1..]
  @grid.insert(slot, @grid.remove(from))

  // Without the car, both grids are `others`.
  prove before == before[..from] + [car] + before[from + 1..]
  prove others.filter(it => it != car) == @grid.filter(it => it != car)
}

// The rest say what each change means, for the claims.

spec fn Change.is_to_stints_of(self, car: Car) -> Bool {
  match self {
    :add_stop(it, _, _) | :move_stop(it, _, _) | :remove_stop(it, _) | :change_set(it, _, _) =>
      it == car
    else => false
  }
}

// The stint that a change would give to a car, if it's a change of that kind.
pub spec fn Scenario.stint_for(self, change: Change) -> (Car, Stint)? {
  match change {
    :add_stop(car, lap, set) => (car, stops.added(@plan(car.team), car.seat, lap, set))
    :move_stop(car, from, to) => (car, stops.lengthened(@plan(car.team), car.seat, from, to))
    :remove_stop(car, lap) => (car, stops.joined(@plan(car.team), car.seat, lap))
    :change_set(car, lap, set) => (car, stops.on_other_set(@plan(car.team), car.seat, lap, set))
    else => none
  }
}

// The lap, stop or slot that a change names is there, and it takes no stop onto or past another.
spec fn Scenario.has_place_for(self, change: Change) -> Bool {
  match change {
    :add_stop(car, lap, _) => 1 <= lap < @laps and not @plan(car.team).stops_on(car.seat, lap)
    :move_stop(car, from, to) => 1 <= to < @laps and every lap in min(from, to)..=max(from, to) {
      @plan(car.team).stops_on(car.seat, lap) == (lap == from)
    }
    :remove_stop(car, lap) => @plan(car.team).stops_on(car.seat, lap)
    :change_set(_, lap, _) => 1 <= lap <= @laps
    :grid_slot(_, slot) => 0 <= slot < 10
    :laps_run(laps) => 0 <= laps < @laps
    :gap(_, _) => @laps_run() > 0
    else => true
  }
}

// The change leaves a lap to run, and keeps the grid and the set on every lap that has begun.
spec fn Scenario.is_in_time_for(self, change: Change) -> Bool {
  if @laps_run() == 0 { return true }
  if change is :laps(laps) { return laps > @laps_run() }
  (car, stint) = @stint_for(change) else return change is not :grid_slot(_, _)
  every lap in stint.first..=stint.last { lap > @laps_run() + 1 or @set_on(car, lap) == stint.set }
}

// The only other reason to refuse a change is that its team has no room for its stint.
pub spec fn Scenario.allows(self, change: Change) -> Bool {
  if not @has_place_for(change) or not @is_in_time_for(change) { return false }
  if @stint_for(change) is some((car, stint)) {
    @plan(car.team).has_room_for(car.seat, stint)
  } else {
    true
  }
}

// The scenario has this change, and is otherwise just as it was before.
pub spec fn Scenario.follows_from(self, before: Scenario, change: Change) -> Bool {
  @laps == (if change is :laps(laps) { laps } else { before.laps })
    and @conditions
      == (if change is :conditions(conditions) { conditions } else { before.conditions })
    and @has_sets_from(before, change)
    and @has_figures_from(before, change)
    and @has_caution_from(before, change)
    and @has_grid_from(before, change)
    and @has_past_from(before, change)
}

spec fn Scenario.has_sets_from(self, before: Scenario, change: Change) -> Bool {
  every car: Car {
    every lap in 1..=@laps {
      @set_on(car, lap)
        == if before.stint_for(change) is some((edited, stint))
            and edited == car
            and stint.first <= lap <= stint.last {
              stint.set
            } else {
              before.set_on(car, min(lap, before.laps))
            }
    }
  }
}

spec fn Scenario.has_figures_from(self, before: Scenario, change: Change) -> Bool {
  (every car: Car {
    @deficit(car)
      == if change is :deficit(edited, deficit) and edited == car {
        deficit
      } else {
        before.deficit(car)
      }
  })
    and every team: Team {
      every set: TireSet {
        @rubber(team, set)
          == if change is :rubber(edited_team, edited_set, rubber)
              and edited_team == team
              and edited_set == set {
                rubber
              } else {
                before.rubber(team, set)
              }
      }
    }
}

// A caution that would run past the flag is brought forward, and cut only if it's longer than the
// race.
spec fn Scenario.has_caution_from(self, before: Scenario, change: Change) -> Bool {
  wanted = (if change is :caution(caution) { caution } else { before.caution })
    else return @caution is none
  @caution is some(kept)
    and kept.last == min(wanted.last, @laps)
    and kept.first == max(kept.last - (wanted.last - wanted.first), 1)
}

// The other cars keep their order.
spec fn Scenario.has_grid_from(self, before: Scenario, change: Change) -> Bool {
  :grid_slot(car, slot) = change else return @grid == before.grid
  @grid.get(slot) == car and @grid.filter(it => it != car) == before.grid.filter(it => it != car)
}

// Laps that are newly run have the forecast's standings, and a typed gap replaces just that one.
spec fn Scenario.has_past_from(self, before: Scenario, change: Change) -> Bool {
  last = before.laps_run()
  match change {
    :laps_run(laps) => @laps_run() == laps and every lap in 1..=laps {
      identical(
        @standing(lap),
        if lap <= last { before.standing(lap) } else { simulation.run(before).standing(lap) },
      )
    }
    :gap(typed, gap) => @laps_run() == last
      and (every lap in 1..last { identical(@standing(lap), before.standing(lap)) })
      and every car: Car {
        @standing(last).pace(car) == before.standing(last).pace(car)
          and @standing(last).gap(car)
            == if car == typed { gap } else { before.standing(last).gap(car) }
      }
    else => identical(@past, before.past)
  }
}

// The two are the same race, apart from the figures of the tire sets.
pub spec fn Scenario.has_only_other_tires(self, other: Scenario) -> Bool {
  @laps == other.laps
    and @caution == other.caution
    and @grid == other.grid
    and identical(@past, other.past)
    and @conditions == other.conditions
    and every car: Car {
      @deficit(car) == other.deficit(car)
        and every lap in 1..=@laps { @set_on(car, lap) == other.set_on(car, lap) }
    }
}

// The two are the same race, apart from the cars' stints.
pub spec fn Scenario.has_only_other_stints(self, other: Scenario) -> Bool {
  @laps == other.laps
    and @caution == other.caution
    and @grid == other.grid
    and identical(@past, other.past)
    and @conditions == other.conditions
    and (every car: Car { @deficit(car) == other.deficit(car) })
    and every team: Team {
      every set: TireSet { @rubber(team, set) == other.rubber(team, set) }
    }
}
