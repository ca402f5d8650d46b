// What each change means, and when it's allowed, for the claims in changes.stet. These are written
// apart from the code that they check, however alike they look, so that one slip can't change both.
part of scenario

spec fn Change.is_to_stints_of(self, car: Car) -> Bool {
  match self {
    :add_stop(it, _, _) | :move_stop(it, _, _) | :remove_stop(it, _) | :change_set(it, _, _) =>
      it == car
    else => false
  }
}

// The stint that a change would give to a car, if it's a change of that kind.
pub spec fn Scenario.stint_for(self, change: Change) -> (Car, Stint)? {
  match change {
    :add_stop(car, lap, set) => (car, stops.added(@plan(car.team), car.seat, lap, set))
    :move_stop(car, from, to) => (car, stops.lengthened(@plan(car.team), car.seat, from, to))
    :remove_stop(car, lap) => (car, stops.joined(@plan(car.team), car.seat, lap))
    :change_set(car, lap, set) => (car, stops.on_other_set(@plan(car.team), car.seat, lap, set))
    else => none
  }
}

// The lap, stop or slot that a change names is there, and it takes no stop onto or past another.
spec fn Scenario.has_place_for(self, change: Change) -> Bool {
  match change {
    :add_stop(car, lap, _) => 1 <= lap < @laps and not @plan(car.team).stops_on(car.seat, lap)
    :move_stop(car, from, to) => 1 <= to < @laps and every lap in min(from, to)..=max(from, to) {
      @plan(car.team).stops_on(car.seat, lap) == (lap == from)
    }
    :remove_stop(car, lap) => @plan(car.team).stops_on(car.seat, lap)
    :change_set(_, lap, _) => 1 <= lap <= @laps
    :grid_slot(_, slot) => 0 <= slot < 10
    :laps_run(laps) => 0 <= laps < @laps
    :gap(_, _) => @laps_run() > 0
    else => true
  }
}

// The change leaves a lap to run, and keeps the grid and the set on every lap that has begun.
spec fn Scenario.is_in_time_for(self, change: Change) -> Bool {
  if @laps_run() == 0 { return true }
  if change is :laps(laps) { return laps > @laps_run() }
  (car, stint) = @stint_for(change) else return change is not :grid_slot(_, _)
  every lap in stint.first..=stint.last { lap > @laps_run() + 1 or @set_on(car, lap) == stint.set }
}

// The only other reason to refuse a change is that its team has no room for its stint.
pub spec fn Scenario.allows(self, change: Change) -> Bool {
  if not @has_place_for(change) or not @is_in_time_for(change) { return false }
  if @stint_for(change) is some((car, stint)) {
    @plan(car.team).has_room_for(car.seat, stint)
  } else {
    true
  }
}

// The scenario has this change, and is otherwise just as it was before.
pub spec fn Scenario.follows_from(self, before: Scenario, change: Change) -> Bool {
  @laps == (if change is :laps(laps) { laps } else { before.laps })
    and @conditions
      == (if change is :conditions(conditions) { conditions } else { before.conditions })
    and @has_sets_from(before, change)
    and @has_figures_from(before, change)
    and @has_caution_from(before, change)
    and @has_grid_from(before, change)
    and @has_past_from(before, change)
}

spec fn Scenario.has_sets_from(self, before: Scenario, change: Change) -> Bool {
  every car: Car {
    every lap in 1..=@laps {
      @set_on(car, lap)
        == if before.stint_for(change) is some((edited, stint))
            and edited == car
            and stint.first <= lap <= stint.last {
              stint.set
            } else {
              before.set_on(car, min(lap, before.laps))
            }
    }
  }
}

spec fn Scenario.has_figures_from(self, before: Scenario, change: Change) -> Bool {
  (every car: Car {
    @deficit(car)
      == if change is :deficit(edited, deficit) and edited == car {
        deficit
      } else {
        before.deficit(car)
      }
  })
    and every team: Team {
      every set: TireSet {
        @rubber(team, set)
          == if change is :rubber(edited_team, edited_set, rubber)
              and edited_team == team
              and edited_set == set {
                rubber
              } else {
                before.rubber(team, set)
              }
      }
    }
}

// A caution that would run past the flag is brought forward, and cut only if it's longer than the
// race.
spec fn Scenario.has_caution_from(self, before: Scenario, change: Change) -> Bool {
  wanted = (if change is :caution(caution) { caution } else { before.caution })
    else return @caution is none
  @caution is some(kept)
    and kept.last == min(wanted.last, @laps)
    and kept.first == max(kept.last - (wanted.last - wanted.first), 1)
}

// The other cars keep their order.
spec fn Scenario.has_grid_from(self, before: Scenario, change: Change) -> Bool {
  :grid_slot(car, slot) = change else return @grid == before.grid
  @grid.get(slot) == car and @grid.filter(it => it != car) == before.grid.filter(it => it != car)
}

// Laps that are newly run have the forecast's standings, and a typed gap replaces just that one.
spec fn Scenario.has_past_from(self, before: Scenario, change: Change) -> Bool {
  last = before.laps_run()
  match change {
    :laps_run(laps) => @laps_run() == laps and every lap in 1..=laps {
      identical(
        @standing(lap),
        if lap <= last { before.standing(lap) } else { simulation.run(before).standing(lap) },
      )
    }
    :gap(typed, gap) => @laps_run() == last
      and (every lap in 1..last { identical(@standing(lap), before.standing(lap)) })
      and every car: Car {
        @standing(last).pace(car) == before.standing(last).pace(car)
          and @standing(last).gap(car)
            == if car == typed { gap } else { before.standing(last).gap(car) }
      }
    else => identical(@past, before.past)
  }
}
