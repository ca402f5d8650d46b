// Every edit that can be made to a scenario. They all go through `apply`.
part of scenario

pub type Change =
  | add_stop(car: Car, lap: Int, set: TireSet)
  | move_stop(car: Car, from: Int, to: Int)
  | remove_stop(car: Car, lap: Int)
  | change_set(car: Car, lap: Int, set: TireSet)
  | caution(Caution?)
  | laps(RaceLaps)
  | conditions(Conditions)
  | deficit(car: Car, deficit: Deficit)
  | rubber(team: Team, set: TireSet, rubber: Rubber)
  | grid_slot(car: Car, slot: Int)
  | laps_run(Int)
  | gap(car: Car, gap: TypedGap)

// Fails with a `Refusal` if the tires aren't free, if the change would rewrite the past, or if it
// was meant for another scenario.
pub fn Scenario.apply(edit self, change: Change) {
  claim never panics
  claim succeeds == (old self).allows(change)
  claim if fails { identical(self, old self) } else { @follows_from(old self, change) }

  // An edit to one car's stints never touches another car's, even its teammate's. Only a change of
  // distance reaches every car, and that keeps the laps that are still in the race.
  claim every car: Car {
    every lap in 1..=min(@laps, old @laps) {
      change.is_to_stints_of(car) or @set_on(car, lap) == (old self).set_on(car, lap)
    }
  }

  // Once a lap has been run, nothing changes the grid, a stop that's been made, or the set on any
  // lap that has begun.
  claim if old @laps_run() > 0 {
    @grid == old @grid and @laps > old @laps_run() and every car: Car {
      every lap in 1..=old @laps_run() + 1 { @set_on(car, lap) == (old self).set_on(car, lap) }
    }
  }

  // A lap keeps its gaps unless the race is taken back before it, or it's the last and one is
  // typed.
  claim every lap in 1..=old @laps_run() {
    (change is :laps_run(laps) and laps < lap)
      or (change is :gap(_, _) and lap == old @laps_run())
      or (@has_run(lap) and identical(@standing(lap), (old self).standing(lap)))
  }

  if @is_outdated(change) { fail Refusal.outdated }
  if @refusal_for_the_past(change) is some(refusal) { fail refusal }
  match change {
    :add_stop(car, lap, set) => stops.add(edit @plans[Int(car.team)], car.seat, lap, set)
    // allow(slow-guard): checking the move only reads the two stints beside the stop.
    :move_stop(car, from, to) => stops.move(edit @plans[Int(car.team)], car.seat, from, to)
    :remove_stop(car, lap) => stops.remove(edit @plans[Int(car.team)], car.seat, lap)
    :change_set(car, lap, set) => stops.change_set(edit @plans[Int(car.team)], car.seat, lap, set)
    :caution(caution) => @caution = caution.map(it => it.moved_to(it.first, @laps))
    :laps(laps) => @resize(laps)
    :conditions(conditions) => @conditions = conditions
    :deficit(car, deficit) => @deficits[Int(car)] = deficit
    :rubber(team, set, rubber) => @racks[Int(team)][Int(set)] = rubber
    :grid_slot(car, slot) => @move_on_grid(car, slot)
    :laps_run(laps) => @past = @standings_to(laps)
    :gap(car, gap) => @past[@laps_run() - 1].gaps[Int(car)] = gap
  } catch clash {
    fail Refusal.clash(clash)
  }
}

// The scenario as it would be after a change.
pub fn Scenario.after(self, change: Change) -> Scenario {
  claim never panics
  claim succeeds == @allows(change)
  claim if succeeds { result.follows_from(self, change) }

  var changed = self
  changed.apply(change)
  changed
}

fn Scenario.resize(edit self, laps: RaceLaps) {
  require laps > @laps_run()

  for edit plan in @plans { plan.resize(laps) }
  @laps = laps
  @caution = @caution.map(it => it.moved_to(it.first, laps))
}

// The standings after the first `laps` laps: those that were kept, and then the forecast's.
fn Scenario.standings_to(self, laps: Int) -> List<Standing> {
  require 0 <= laps < @laps
  claim never panics
  claim result.size == laps
  claim every at, kept in result {
    identical(
      kept,
      if at < @laps_run() { @past[at] } else { simulation.run(self).standing(at + 1) },
    )
  }

  claim every at, kept in result {
    every gap in kept.gaps { 0 <= gap <= max_gap_a_lap * (at + 1) }
  }

  if laps <= @laps_run() { return @past[..laps] }
  race = simulation.run(self)
  List.filled_by(laps, at => if at < @laps_run() { @past[at] } else { race.standing(at + 1) })
}

// Slots count from 0, which is pole position.
fn Scenario.move_on_grid(edit self, car: Car, slot: Int) {
  require 0 <= slot < @grid.size
  claim @follows_from(old self, :grid_slot(car, slot))

  from = @grid.find(car) else panic("every car is on the grid")
  spec before = @grid
  spec others = @grid[..from] + @grid[from + 1..]
  @grid.insert(slot, @grid.remove(from))

  // Without the car, both grids are `others`.
  prove before == before[..from] + [car] + before[from + 1..]
  prove others.filter(it => it != car) == @grid.filter(it => it != car)
}
