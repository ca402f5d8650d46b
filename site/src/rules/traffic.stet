// How the cars on one lap get in each other's way. Times are in milliseconds. Cars that are on
// different laps never do, since a lapped car has to give way.
import ./field { Car }

// The closest that one car can follow another.
pub const following_gap = 400

// Under caution, the leader follows the safety car, and the others may go a little faster to catch
// up with the queue.
pub const safety_car_lap = 110_000
pub const catch_up_lap = 92_000

// One car's lap. `pace` is how long it would take on a clear circuit, under the green flag.
pub data Run { car: Car, starts: Int, ends: Int, pace: Int, held_by: Car? }

// The runs are in the order in which they began.
pub type Traffic {
  pub readonly passing_margin: Int,
  pub readonly is_caution: Bool,
  pub readonly runs: List<Run> = [],
}
  // A car ends the lap behind everyone who began it ahead, unless the flag is green and it's faster
  // than them by the margin.
  claim every behind in 0..@runs.size {
    every ahead in 0..behind {
      @runs[behind].ends >= @runs[ahead].ends + following_gap
        or (not @is_caution and @runs[ahead].pace - @runs[behind].pace >= @passing_margin)
    }
  }
  // Nobody gains time from traffic or from a caution.
  claim every run in @runs { run.ends - run.starts >= run.pace }

pub fn Traffic.new(passing_margin: Int, is_caution: Bool) -> Traffic {
  Traffic { passing_margin, is_caution }
}

pub fn Traffic.can_pass(self, pace: Int, their_pace: Int) -> Bool {
  not @is_caution and their_pace - pace >= @passing_margin
}

// Runs a car's lap, behind those that have begun it already.
pub fn Traffic.run(edit self, car: Car, starts: Int, pace: Int) -> Run {
  claim @runs == old @runs + [result]
  claim result.car == car and result.starts == starts and result.pace == pace

  // Under the green flag, a car only loses time to one that it isn't fast enough to pass.
  claim @is_caution or result.ends == starts + pace or any ahead in old @runs {
    ahead.pace - pace < @passing_margin and result.ends == ahead.ends + following_gap
  }

  var run = Run { car, starts, ends: starts + @allowed_pace(pace), pace, held_by: none }
  for ahead in @runs {
    if not @can_pass(pace, ahead.pace) and run.ends < ahead.ends + following_gap {
      run.ends = ahead.ends + following_gap
      run.held_by = ahead.car
    }
  }

  @runs.push(run)
  run
}

fn Traffic.allowed_pace(self, pace: Int) -> Int {
  if not @is_caution { return pace }
  max(pace, if @runs.is_empty() { safety_car_lap } else { catch_up_lap })
}
