// The changes that a strategist makes to a plan. Each is one call of `Plan.fit`, so it either keeps
// the plan's rules or is refused and changes nothing.
import ./plan { Plan, Seat, Stint }
import ./tires { TireSet }

// Splits the stint that `lap` is in, with a stop at the end of that lap for `set`.
pub fn add(edit plan: Plan, seat: Seat, lap: Int, set: TireSet) {
  require 1 <= lap < plan.laps() and not plan.stops_on(seat, lap)
  spec stint = added(old plan, seat, lap, set)
  claim succeeds == (old plan).has_room_for(seat, stint)
  claim if fails { identical(plan, old plan) } else { plan.is_refit_of(old plan, seat, stint) }
  claim if succeeds {
    plan.set_on(seat, lap + 1) == set and every other in 1..plan.laps() {
      plan.stops_on(seat, other) == (other == lap or (old plan).stops_on(seat, other))
    }
  }

  plan.fit(seat, after_split(plan, seat, lap, set))
}

// The second of the two stints that a new stop on `lap` would make.
pub fn after_split(plan: Plan, seat: Seat, lap: Int, set: TireSet) -> Stint {
  Stint { first: lap + 1, last: plan.stint_at(seat, lap).last, set }
}

// The first and last laps that a stop can move to, leaving a lap in each stint beside it.
pub fn reach(plan: Plan, seat: Seat, stop: Int) -> (Int, Int) {
  require plan.stops_on(seat, stop)

  // Those are the laps as far as the car's next stop on each side, or the ends of the race.
  claim 1 <= result.0 <= stop <= result.1 < plan.laps()
  claim every lap in result.0..=result.1 { lap == stop or not plan.stops_on(seat, lap) }
  claim result.0 == 1 or plan.stops_on(seat, result.0 - 1)
  claim result.1 == plan.laps() - 1 or plan.stops_on(seat, result.1 + 1)

  (plan.stint_at(seat, stop).first, plan.stint_at(seat, stop + 1).last - 1)
}

pub fn move(edit plan: Plan, seat: Seat, from: Int, to: Int) {
  require plan.stops_on(seat, from)
  require reach(plan, seat, from).0 <= to <= reach(plan, seat, from).1
  spec stint = lengthened(old plan, seat, from, to)
  claim succeeds == (old plan).has_room_for(seat, stint)
  claim if fails { identical(plan, old plan) } else { plan.is_refit_of(old plan, seat, stint) }
  claim if succeeds {
    every lap in 1..plan.laps() {
      plan.stops_on(seat, lap) == (lap == to or (lap != from and (old plan).stops_on(seat, lap)))
    }
  }

  if to > from {
    plan.fit(seat, Stint { ..plan.stint_at(seat, from), last: to })
  } else if to < from {
    plan.fit(seat, Stint { ..plan.stint_at(seat, from + 1), first: to + 1 })
  }
}

// Joins the stints on either side of a stop. They run on the earlier one's set if that's free for
// so long, and otherwise on the later one's.
pub fn remove(edit plan: Plan, seat: Seat, stop: Int) {
  require plan.stops_on(seat, stop)
  spec stint = joined(old plan, seat, stop)
  claim succeeds == (old plan).has_room_for(seat, stint)
  claim if fails { identical(plan, old plan) } else { plan.is_refit_of(old plan, seat, stint) }
  claim if succeeds {
    every lap in 1..plan.laps() {
      plan.stops_on(seat, lap) == (lap != stop and (old plan).stops_on(seat, lap))
    }
  }

  (before, after) = (plan.stint_at(seat, stop), plan.stint_at(seat, stop + 1))
  stay_out = staying_out(plan, seat, stop)
  start_early = Stint { ..after, first: before.first }
  plan.fit(seat, if plan.clash(seat, stay_out) is none { stay_out } else { start_early })
}

// The stint that a car would have if it skipped a stop.
pub fn staying_out(plan: Plan, seat: Seat, stop: Int) -> Stint {
  Stint { ..plan.stint_at(seat, stop), last: plan.stint_at(seat, stop + 1).last }
}

// Changes the set of the stint that `lap` is in.
pub fn change_set(edit plan: Plan, seat: Seat, lap: Int, set: TireSet) {
  require 1 <= lap <= plan.laps()
  spec stint = on_other_set(old plan, seat, lap, set)
  claim succeeds == (old plan).has_room_for(seat, stint)
  claim if fails { identical(plan, old plan) } else { plan.is_refit_of(old plan, seat, stint) }
  claim if succeeds { plan.set_on(seat, lap) == set }
  claim every other in 1..plan.laps() {
    plan.stops_on(seat, other) == (old plan).stops_on(seat, other)
  }

  plan.fit(seat, Stint { ..plan.stint_at(seat, lap), set })
}

// The rest are for the claims. Each is the stint that a change asks for. The change is accepted
// exactly when there's room for that stint, and then no other lap's set changes.

pub spec fn added(plan: Plan, seat: Seat, lap: Int, set: TireSet) -> Stint {
  require 1 <= lap < plan.laps()

  Stint { first: lap + 1, last: plan.stint_at(seat, lap + 1).last, set }
}

pub spec fn lengthened(plan: Plan, seat: Seat, from: Int, to: Int) -> Stint {
  require plan.stops_on(seat, from)

  if to >= from {
    Stint { first: plan.stint_at(seat, from).first, last: to, set: plan.set_on(seat, from) }
  } else {
    Stint {
      first: to + 1,
      last: plan.stint_at(seat, from + 1).last,
      set: plan.set_on(seat, from + 1),
    }
  }
}

pub spec fn joined(plan: Plan, seat: Seat, stop: Int) -> Stint {
  require plan.stops_on(seat, stop)

  (first, last) = (plan.stint_at(seat, stop).first, plan.stint_at(seat, stop + 1).last)
  on_earlier_set = Stint { first, last, set: plan.set_on(seat, stop) }
  if plan.has_room_for(seat, on_earlier_set) { return on_earlier_set }
  Stint { first, last, set: plan.set_on(seat, stop + 1) }
}

pub spec fn on_other_set(plan: Plan, seat: Seat, lap: Int, set: TireSet) -> Stint {
  require 1 <= lap <= plan.laps()

  Stint { first: plan.stint_at(seat, lap).first, last: plan.stint_at(seat, lap).last, set }
}
