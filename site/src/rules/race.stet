// A race that has been run: what happened to each car on each lap. Times are milliseconds since the
// start. simulation.stet makes these.
import ./field { Car }

// A car `arrives` at its box, and work `starts` on it when the box and its tires are free.
pub data Stop { arrives: Int, starts: Int, leaves: Int, rejoins: Int }

pub fn Stop.wait(self) -> Int { @starts - @arrives }

// `pace` is what the lap would take on a clear circuit, and `ends` leaves out any stop.
pub data Lap { starts: Int, ends: Int, pace: Int, held_by: Car?, stop: Stop? = none }

// When the next lap begins, or the car takes the flag.
pub fn Lap.done(self) -> Int {
  claim if @stop is some(stop) { result == stop.rejoins } else { result == @ends }

  @stop?.rejoins else @ends
}

// Of two cars, the one with the lesser turn goes first. So a dead heat goes to the one that was
// faster on the lap just run, and then to the one that left the grid first. Dead heats aren't rare:
// a car that may pass one car of a train, but not the next, ends the lap level with it.
pub type Turn = (Int, Int, Int)

// There's a list of laps for each of `Car.all`.
pub data Race { cars: List<List<Lap>> } where cars.size == Car.all.size

pub fn Race.laps(self) -> Size { @cars[0].size }

// How many laps a car has begun. That's all of them, once the simulation is over.
pub fn Race.laps_begun(self, car: Car) -> Size { @cars[Int(car)].size }

pub fn Race.lap(self, car: Car, lap: Int) -> Lap {
  require 1 <= lap <= @laps_begun(car)
  claim never panics

  @cars[Int(car)][lap - 1]
}

// When a car is done with a lap and its stop. Lap 0 is the start.
pub fn Race.time(self, car: Car, lap: Int) -> Int {
  claim lap == 0 or result == @lap(car, lap).done()

  if lap == 0 { @lap(car, 1).starts } else { @lap(car, lap).done() }
}

// A car's turn to do something at `time`, once it has run `lap`.
pub fn Race.turn(self, car: Car, lap: Int, time: Int) -> Turn {
  require 0 <= lap <= @laps_begun(car)
  claim never panics

  if lap == 0 { return (time, 0, 0) }
  (time, @lap(car, lap).pace, @lap(car, 1).starts)
}

// A car's turn to go on from a lap and its stop.
pub fn Race.turn_after(self, car: Car, lap: Int) -> Turn { @turn(car, lap, @time(car, lap)) }

// The running order after a lap and its stops.
pub fn Race.order(self, lap: Int) -> List<Car> {
  claim is_permutation(result, Car.all)
  claim every at in 1..result.size { @time(result[at - 1], lap) <= @time(result[at], lap) }

  // In a dead heat, the faster car is ahead, or else the one that left the grid first.
  claim every at in 1..result.size {
    spec ahead = result[at - 1]
    spec behind = result[at]
    if lap >= 1 and @time(ahead, lap) == @time(behind, lap) {
      (@lap(ahead, lap).pace, @lap(ahead, 1).starts)
        <= (@lap(behind, lap).pace, @lap(behind, 1).starts)
    }
  }

  Car.all.sorted_by(car => @turn_after(car, lap))
}

pub fn Race.position(self, car: Car, lap: Int) -> Int {
  claim 1 <= result <= Car.all.size and @order(lap)[result - 1] == car

  (@order(lap).find(car) else panic("every car is in the order")) + 1
}

pub fn Race.leader_time(self, lap: Int) -> Int {
  claim (every car: Car { result <= @time(car, lap) })
    and any car: Car { result == @time(car, lap) }

  Car.all.map(car => @time(car, lap)).min() else panic("there are no cars")
}

pub fn Race.gap_to_leader(self, car: Car, lap: Int) -> Int { @time(car, lap) - @leader_time(lap) }

pub fn Race.finish(self, car: Car) -> Int { @position(car, @laps()) }
