// A team's plan says which tire set each of its two cars has on each lap. A stint is a run of laps
// on one set, and a stop is a lap after which the set changes. Neither is stored, so they can't
// disagree with each other or with the length of the race. Laps count from 1.
import json { Json }
import ./tires { TireSet }

pub type Seat = first | second

pub fn Seat.other(self) -> Seat {
  if self == :first { :second } else { :first }
}

pub data Stint { first: Int, last: Int, set: TireSet }

pub fn Stint.laps(self) -> Int { @last - @first + 1 }

// Why a car can't have a stint's set.
pub type Clash = on_teammate(set: TireSet, lap: Int) | no_change(set: TireSet)

pub type Plan { first: List<TireSet>, second: List<TireSet> }
  claim @first.size == @second.size >= 1
  // A set is never on both cars at once, and it spends a lap in the garage between them. Without
  // that lap, two cars could each be waiting for the other's tires.
  // allow(slow-guard): a race has less than a hundred laps, and a plan is only read from this browser.
  claim every mine in 0..@first.size {
    every theirs in 0..@second.size {
      if @first[mine] == @second[theirs] { mine + 1 < theirs or theirs + 1 < mine }
    }
  }

pub Plan is Json

// A plan with no stops.
pub fn Plan.new(laps: Size, first: TireSet, second: TireSet) -> Plan {
  require laps >= 1 and first != second
  claim result.laps() == laps

  Plan { first: List.filled(laps, first), second: List.filled(laps, second) }
}

pub fn Plan.laps(self) -> Size { @first.size }

pub fn Plan.set_on(self, seat: Seat, lap: Int) -> TireSet {
  require 1 <= lap <= @laps()
  claim never panics

  if seat == :first { @first[lap - 1] } else { @second[lap - 1] }
}

// Whether the car changes its tires at the end of this lap.
pub fn Plan.stops_on(self, seat: Seat, lap: Int) -> Bool {
  1 <= lap < @laps() and @set_on(seat, lap) != @set_on(seat, lap + 1)
}

pub fn Plan.stops(self, seat: Seat) -> List<Int> {
  claim every lap: Int { result.has(lap) == @stops_on(seat, lap) }

  var stops = List<Int>()
  for lap in 1..@laps() {
    if @stops_on(seat, lap) { stops.push(lap) }
  }

  stops
}

// The whole stint that a lap is in.
pub fn Plan.stint_at(self, seat: Seat, lap: Int) -> Stint {
  require 1 <= lap <= @laps()
  claim result.first <= lap <= result.last and @is_stint(seat, result)

  set = @set_on(seat, lap)
  var first = lap, last = lap
  while first > 1 and @set_on(seat, first - 1) == set { first -= 1 }
  while last < @laps() and @set_on(seat, last + 1) == set { last += 1 }
  Stint { first, last, set }
}

// A stint is on one set throughout, and reaches from one tire change to the next.
pub spec fn Plan.is_stint(self, seat: Seat, stint: Stint) -> Bool {
  1 <= stint.first <= stint.last <= @laps()
    and (every lap in stint.first..=stint.last { @set_on(seat, lap) == stint.set })
    and (stint.first == 1 or @set_on(seat, stint.first - 1) != stint.set)
    and (stint.last == @laps() or @set_on(seat, stint.last + 1) != stint.set)
}

pub fn Plan.stints(self, seat: Seat) -> List<Stint> {
  claim result.sum(stint => stint.laps()) == @laps()
  claim every stint in result { @is_stint(seat, stint) }
  claim result.size >= 1 and result[0].first == 1
  claim every at in 1..result.size { result[at].first == result[at - 1].last + 1 }

  var stints = List<Stint>(), done = 0
  while done < @laps() {
    invariant stints.sum(stint => stint.laps()) == done
    invariant every at in 1..stints.size { stints[at].first == stints[at - 1].last + 1 }
    invariant done == 0 or stints[stints.size - 1].last == done

    stint = @stint_at(seat, done + 1)
    stints.push(stint)
    done = stint.last
  }

  stints
}

// How many laps a set has done in this race, on either car, before `lap` begins.
pub fn Plan.laps_before(self, set: TireSet, lap: Int) -> Size {
  require 1 <= lap <= @laps() + 1

  @first[..lap - 1].count(it => it == set) + @second[..lap - 1].count(it => it == set)
}

// A set starts with no race laps, gains one for each lap that either car does on it, and keeps them
// while it's in the garage.
pub proof fn wear_is_kept(plan: Plan, set: TireSet, lap: Int) {
  require 1 <= lap <= plan.laps()

  spec is_in_use = plan.set_on(:first, lap) == set or plan.set_on(:second, lap) == set
  claim plan.laps_before(set, 1) == 0
  claim plan.laps_before(set, lap + 1)
    == plan.laps_before(set, lap) + (if is_in_use { 1 } else { 0 })
}

pub proof fn wear_only_grows(plan: Plan, set: TireSet, earlier: Int, later: Int) {
  require 1 <= earlier <= later <= plan.laps() + 1
  claim plan.laps_before(set, earlier) <= plan.laps_before(set, later)

  if earlier < later {
    // The last of these laps takes no wear away, and by induction nor do the ones before it.
    wear_is_kept(plan, set, later - 1)
    wear_only_grows(plan, set, earlier, later - 1)
  }
}

// What stands in the way of giving a car this stint, if anything does.
pub fn Plan.clash(self, seat: Seat, stint: Stint) -> Clash? {
  require 1 <= stint.first <= stint.last <= @laps()
  claim (result is none) == @has_room_for(seat, stint)

  for lap in max(stint.first - 1, 1)..=min(stint.last + 1, @laps()) {
    if @set_on(seat.other(), lap) == stint.set { return :on_teammate(stint.set, lap) }
    is_outside = lap < stint.first or lap > stint.last
    if is_outside and @set_on(seat, lap) == stint.set { return :no_change(stint.set) }
  }

  none
}

// The teammate doesn't have the set within a lap of the stint, and the stint begins and ends with a
// real change of tires.
pub spec fn Plan.has_room_for(self, seat: Seat, stint: Stint) -> Bool {
  (every lap in 1..=@laps() {
    if stint.first - 1 <= lap <= stint.last + 1 { @set_on(seat.other(), lap) != stint.set }
  })
    and (stint.first == 1 or @set_on(seat, stint.first - 1) != stint.set)
    and (stint.last == @laps() or @set_on(seat, stint.last + 1) != stint.set)
}

// The plan is `before` with this stint given to a car. The car's other laps, and all of its
// teammate's, are on the sets that they were.
pub spec fn Plan.is_refit_of(self, before: Plan, seat: Seat, stint: Stint) -> Bool {
  @laps() == before.laps() and every lap in 1..=@laps() {
    @set_on(seat.other(), lap) == before.set_on(seat.other(), lap)
      and @set_on(seat, lap)
        == if stint.first <= lap <= stint.last { stint.set } else { before.set_on(seat, lap) }
  }
}

// Gives a car a stint, in place of whatever it had on those laps.
pub fn Plan.fit(edit self, seat: Seat, stint: Stint) {
  require 1 <= stint.first <= stint.last <= @laps()
  claim succeeds == (old self).has_room_for(seat, stint)
  claim if fails { identical(self, old self) } else { @is_refit_of(old self, seat, stint) }
  claim if succeeds { @is_stint(seat, stint) }

  if @clash(seat, stint) is some(clash) { fail clash }
  edit sets = if seat == :first { @first } else { @second }
  sets[stint.first - 1..stint.last].fill(stint.set)
}

// A longer race stretches each car's last stint, and a shorter one drops the laps past the flag.
pub fn Plan.resize(edit self, laps: Size) {
  require laps >= 1
  claim @laps() == laps
  claim every seat: Seat {
    every lap in 1..=laps {
      @set_on(seat, lap) == (old self).set_on(seat, min(lap, old @laps()))
    }
  }

  self = Plan { first: resized(@first, laps), second: resized(@second, laps) }
}

fn resized(sets: [TireSet], laps: Size) -> List<TireSet> {
  List.filled_by(laps, at => sets[min(at, sets.size - 1)])
}
