// Why a change is refused. A clash of tire sets is found by the plan, as the change is made.
part of scenario

// A change is `outdated` if it names a lap or a stop that's no longer there. The cases after that
// would change what has already happened in the race.
pub type Refusal =
  | clash(Clash)
  | outdated
  | too_short(laps_run: Int)
  | already_run(lap: Int)
  | already_fitted(set: TireSet)
  | cannot_keep(set: TireSet)
  | already_started

fn Scenario.is_outdated(self, change: Change) -> Bool {
  match change {
    :add_stop(car, lap, _) => lap < 1 or lap >= @laps or @plan(car.team).stops_on(car.seat, lap)
    :move_stop(car, from, to) => {
      if not @plan(car.team).stops_on(car.seat, from) { return true }
      (earliest, latest) = stops.reach(@plan(car.team), car.seat, from)
      to < earliest or to > latest
    }
    :remove_stop(car, lap) => not @plan(car.team).stops_on(car.seat, lap)
    :change_set(_, lap, _) => lap < 1 or lap > @laps
    :grid_slot(_, slot) => slot < 0 or slot >= @grid.size
    :laps_run(laps) => laps < 0 or laps >= @laps
    :gap(_, _) => @laps_run() == 0
    else => false
  }
}

fn Scenario.refusal_for_the_past(self, change: Change) -> Refusal? {
  proved require @has_place_for(change)
  claim never panics

  if @laps_run() == 0 { return none }
  match change {
    :add_stop(_, lap, _) | :remove_stop(_, lap) if @has_run(lap) => :already_run(lap)
    :move_stop(_, from, to) if from != to and @has_run(from) => :already_run(from)
    :move_stop(_, from, to) if from != to and @has_run(to) => :already_run(to)
    :remove_stop(car, lap) if @has_begun_stint(car, lap) => {
      stint = stops.staying_out(@plan(car.team), car.seat, lap)
      @plan(car.team).clash(car.seat, stint).map(_ => Refusal.cannot_keep(stint.set))
    }
    :change_set(car, lap, set) if @has_begun_stint(car, lap) and set != @set_on(car, lap) =>
      :already_fitted(@set_on(car, lap))
    :laps(laps) if laps <= @laps_run() => :too_short(@laps_run())
    :grid_slot(_, _) => :already_started
    else => none
  }
}

// Whether the set for the stint that `lap` is in has been fitted.
fn Scenario.has_begun_stint(self, car: Car, lap: Int) -> Bool {
  @plan(car.team).stint_at(car.seat, lap).first <= @laps_run() + 1
}
