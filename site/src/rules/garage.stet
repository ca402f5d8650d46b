// A team's garage while the race is run. It has one pit box, and it knows which set is on each car.
//
// A plan keeps sets apart by laps, but two cars aren't always on the same lap. One that's far ahead
// can come in for a set that its teammate is still driving on, and then it has to wait.
import ./plan { Plan, Seat }
import ./tires { TireSet }

// A car's turn in the box, at the end of `lap`. Times are in milliseconds.
pub data Visit { seat: Seat, lap: Int, arrives: Int, starts: Int, leaves: Int }

pub type Garage {
  pub readonly plan: Plan,
  pub readonly visits: List<Visit> = [],
  first_seat_lap: Int,
  second_seat_lap: Int,
}
  claim 1 <= @first_seat_lap <= @plan.laps() and 1 <= @second_seat_lap <= @plan.laps()
  // A car has a set only once its teammate has run all of its own earlier laps on it. So however
  // far apart they are, they never have the same set on.
  claim is_done_with(
    @plan,
    :second,
    @plan.set_on(:first, @first_seat_lap),
    @second_seat_lap,
    @first_seat_lap,
  )
  claim is_done_with(
    @plan,
    :first,
    @plan.set_on(:second, @second_seat_lap),
    @first_seat_lap,
    @second_seat_lap,
  )
  // Work on a car starts only when it has arrived, and every car before it has left.
  claim every visit in @visits { visit.arrives <= visit.starts < visit.leaves }
  claim every later in 0..@visits.size {
    every earlier in 0..later { @visits[earlier].leaves <= @visits[later].starts }
  }

// The box is free, and both cars have their sets for `lap`.
pub fn Garage.new(take plan: Plan, lap: Int = 1) -> Garage {
  require 1 <= lap <= plan.laps()

  Garage { plan, first_seat_lap: lap, second_seat_lap: lap }
}

// Whether a car stays off a set from lap `from` to lap `to`.
spec fn is_done_with(plan: Plan, seat: Seat, set: TireSet, from: Int, to: Int) -> Bool {
  every lap in 1..=plan.laps() {
    if from <= lap <= to { plan.set_on(seat, lap) != set }
  }
}

// The lap that a car is on. One that's waiting for tires is still on the lap that it came in from.
pub fn Garage.lap(self, seat: Seat) -> Int {
  if seat == :first { @first_seat_lap } else { @second_seat_lap }
}

pub fn Garage.set_on(self, seat: Seat) -> TireSet { @plan.set_on(seat, @lap(seat)) }

// Whether the car has another lap to run, and the set for it is ready.
pub fn Garage.can_go_on(self, seat: Seat) -> Bool {
  claim result == @is_ready(seat)

  next = @lap(seat) + 1
  if next > @plan.laps() { return false }
  for lap in @lap(seat.other())..=next {
    if @plan.set_on(seat.other(), lap) == @plan.set_on(seat, next) { return false }
  }

  true
}

pub spec fn Garage.is_ready(self, seat: Seat) -> Bool {
  @lap(seat) < @plan.laps()
    and is_done_with(
      @plan,
      seat.other(),
      @plan.set_on(seat, @lap(seat) + 1),
      @lap(seat.other()),
      @lap(seat) + 1,
    )
}

// Sends a car on to its next lap without a stop.
pub fn Garage.wave_by(edit self, seat: Seat) {
  require @lap(seat) < @plan.laps() and not @plan.stops_on(seat, @lap(seat))
  claim @lap(seat) == old @lap(seat) + 1 and @set_on(seat) == old @set_on(seat)
  claim @visits == old @visits
  claim identical(@plan, old @plan) and @lap(seat.other()) == old @lap(seat.other())

  if seat == :first { @first_seat_lap += 1 } else { @second_seat_lap += 1 }
}

// Changes a car's tires, which takes `duration`, as soon as the box is free.
pub fn Garage.serve(edit self, seat: Seat, arrives: Int, duration: Int) -> Visit {
  require @can_go_on(seat) and duration > 0
  claim @visits == old @visits + [result] and @lap(seat) == old @lap(seat) + 1
  claim identical(@plan, old @plan) and @lap(seat.other()) == old @lap(seat.other())
  claim result.seat == seat and result.lap == old @lap(seat)
  claim result.arrives == arrives and result.leaves == result.starts + duration

  // Nobody waits for longer than it takes the car before to leave.
  claim result.starts == max(arrives, (old @visits).last()?.leaves else arrives)

  starts = max(arrives, @visits.last()?.leaves else arrives)
  visit = Visit { seat, lap: @lap(seat), arrives, starts, leaves: starts + duration }
  @visits.push(visit)
  if seat == :first { @first_seat_lap += 1 } else { @second_seat_lap += 1 }
  visit
}

// The cars are never both waiting for each other's tires.
pub proof fn a_car_can_always_go_on(garage: Garage) {
  require garage.lap(:first) < garage.plan.laps() or garage.lap(:second) < garage.plan.laps()
  claim garage.is_ready(:first) or garage.is_ready(:second)
}
