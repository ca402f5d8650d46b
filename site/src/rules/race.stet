// A race as it's forecast: what happens to each car on each lap. Times are in milliseconds, since
// the start or the last lap that has been run. simulation.stet makes these.
import ./field { Car }
import ./standing { Standing }

// A car `arrives` at its box, and work `starts` on it when the box and its tires are free.
pub data Stop { arrives: Int, starts: Int, leaves: Int, rejoins: Int }

pub fn Stop.wait(self) -> Int { @starts - @arrives }

// `pace` is what the lap would take on a clear circuit, and `ends` leaves out any stop.
pub data Lap { starts: Int, ends: Int, pace: Int, held_by: Car?, stop: Stop? = none }

// When the next lap begins, or the car takes the flag.
pub fn Lap.done(self) -> Int {
  claim if @stop is some(stop) { result == stop.rejoins } else { result == @ends }

  @stop?.rejoins else @ends
}

// Of two cars, the one with the lesser turn goes first. So a dead heat goes to the one that was
// faster on the lap just run, and then to the one that left the grid first. Dead heats aren't rare:
// a car that may pass one car of a train, but not the next, ends the lap level with it.
pub type Turn = (Int, Int, Int)

// `grid_times` and `cars` are in the order of `Car.all`. Of the laps that have been run, only the
// standings in `past` are known, so each car's list has just the laps after those.
pub data Race { grid_times: List<Int>, past: List<Standing>, cars: List<List<Lap>> }
  where grid_times.size == Car.all.size and cars.size == Car.all.size

pub fn Race.laps(self) -> Int { @laps_run() + @cars[0].size }

pub fn Race.laps_run(self) -> Size { @past.size }

// The first lap that's forecast.
pub fn Race.first_lap(self) -> Int { @laps_run() + 1 }

// How many laps a car has begun. That's all of them, once the simulation is over.
pub fn Race.laps_begun(self, car: Car) -> Int { @laps_run() + @cars[Int(car)].size }

pub fn Race.lap(self, car: Car, lap: Int) -> Lap {
  require @first_lap() <= lap <= @laps_begun(car)
  claim never panics

  @cars[Int(car)][lap - @first_lap()]
}

// When a car is done with a lap and its stop. Lap 0 is the start. For a lap that has been run it's
// the gap that was kept, so before the last of those, times only compare within a lap.
pub fn Race.time(self, car: Car, lap: Int) -> Int {
  require 0 <= lap <= @laps_begun(car)
  claim never panics
  claim lap <= @laps_run() or result == @lap(car, lap).done()

  if lap == 0 { return @grid_times[Int(car)] }
  if lap <= @laps_run() { @past[lap - 1].gap(car) } else { @lap(car, lap).done() }
}

// What a lap would take a car on a clear circuit.
pub fn Race.pace(self, car: Car, lap: Int) -> Int {
  require 0 <= lap <= @laps_begun(car)
  claim never panics
  claim lap <= @laps_run() or result == @lap(car, lap).pace

  if lap == 0 { return 0 }
  if lap <= @laps_run() { @past[lap - 1].pace(car) } else { @lap(car, lap).pace }
}

// A car's turn to do something at `time`, once it has run `lap`.
pub fn Race.turn(self, car: Car, lap: Int, time: Int) -> Turn {
  require 0 <= lap <= @laps_begun(car)
  claim never panics

  (time, @pace(car, lap), @time(car, 0))
}

// A car's turn to go on from a lap and its stop.
pub fn Race.turn_after(self, car: Car, lap: Int) -> Turn { @turn(car, lap, @time(car, lap)) }

// The running order after a lap and its stops.
pub fn Race.order(self, lap: Int) -> List<Car> {
  claim is_permutation(result, Car.all)
  claim every at in 1..result.size { @time(result[at - 1], lap) <= @time(result[at], lap) }

  // In a dead heat, the faster car is ahead, or else the one that left the grid first.
  claim every at in 1..result.size {
    spec ahead = result[at - 1]
    spec behind = result[at]
    if lap >= 1 and @time(ahead, lap) == @time(behind, lap) {
      (@pace(ahead, lap), @time(ahead, 0)) <= (@pace(behind, lap), @time(behind, 0))
    }
  }

  Car.all.sorted_by(car => @turn_after(car, lap))
}

pub fn Race.position(self, car: Car, lap: Int) -> Int {
  claim 1 <= result <= Car.all.size and @order(lap)[result - 1] == car

  (@order(lap).find(car) else panic("every car is in the order")) + 1
}

pub fn Race.leader_time(self, lap: Int) -> Int {
  require Car.all.all(car => 0 <= lap <= @laps_begun(car))
  claim never panics
  claim (every car: Car { result <= @time(car, lap) })
    and any car: Car { result == @time(car, lap) }

  Car.all.map(car => @time(car, lap)).min() else panic("there are no cars")
}

pub fn Race.gap_to_leader(self, car: Car, lap: Int) -> Int { @time(car, lap) - @leader_time(lap) }

pub fn Race.finish(self, car: Car) -> Int { @position(car, @laps()) }

// What's kept of a lap, once it has been run.
pub fn Race.standing(self, lap: Int) -> Standing {
  proved require every car: Car { 0 <= lap <= @laps_begun(car) and @time(car, lap) >= 0 }
  claim never panics
  claim every car: Car {
    result.gap(car) == @gap_to_leader(car, lap) and result.pace(car) == @pace(car, lap)
  }

  Standing {
    gaps: Car.all.map(car => @gap_to_leader(car, lap)),
    paces: Car.all.map(car => @pace(car, lap)),
  }
}
