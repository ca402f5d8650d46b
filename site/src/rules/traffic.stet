// How the cars on one lap get in each other's way. Times are in milliseconds. Cars that are on
// different laps never do, since a lapped car has to give way.
import ./field { Car }

// The closest that one car can follow another.
pub const following_gap = 400

// Under caution, the leader follows the safety car, and the others may go a little faster to catch
// up with the queue.
pub const safety_car_lap = 110_000
pub const catch_up_lap = 92_000

// One car's lap. `pace` is how long it would take on a clear circuit, under the green flag.
pub data Run { car: Car, starts: Int, ends: Int, pace: Int, held_by: Car? }

// The runs are in the order in which they began.
pub type Traffic {
  pub readonly passing_margin: Int,
  pub readonly is_caution: Bool,
  pub readonly runs: List<Run> = [],
}
  // A car ends the lap behind everyone who began it ahead, unless the flag is green and it's faster
  // than them by the margin.
  claim every behind in 0..@runs.size {
    every ahead in 0..behind {
      @runs[behind].ends >= @runs[ahead].ends + following_gap
        or (not @is_caution and @runs[ahead].pace - @runs[behind].pace >= @passing_margin)
    }
  }
  // Nobody gains time from traffic or from a caution.
  claim every run in @runs { run.ends - run.starts >= run.pace }
  // A lap takes just as long as the flag allows, unless the car is held up. Then `held_by` names a
  // car ahead that it can't pass, and it ends the lap right behind that one.
  claim every at, run in @runs {
    spec unhindered = run.starts + allowed_time(run.pace, @is_caution, at == 0)
    if run.held_by is some(blocker) {
      run.ends > unhindered and any ahead in 0..at {
        @runs[ahead].car == blocker
          and run.ends == @runs[ahead].ends + following_gap
          and (@is_caution or @runs[ahead].pace - run.pace < @passing_margin)
      }
    } else {
      run.ends == unhindered
    }
  }

// How long a lap takes if no other car is in the way.
pub spec fn allowed_time(pace: Int, is_caution: Bool, is_leader: Bool) -> Int {
  if not is_caution { pace } else if is_leader { max(pace, 110_000) } else { max(pace, 92_000) }
}

// A caution bunches up the field. On each of its laps, a car that can do the catch-up pace either
// reaches the car ahead or gains at least 18 s on the leader.
//
// No proof calls this. It's kept because it says that the car closes up to the very next one, where
// `regulations.bunches_under_caution` only says that it's behind some car that was ahead.
pub proof fn a_caution_bunches_the_field(traffic: Traffic, at: Int) {
  require traffic.is_caution and 1 <= at < traffic.runs.size
  require traffic.runs[at].pace <= 92_000

  spec leader = traffic.runs[0]
  spec run = traffic.runs[at]
  claim run.ends == traffic.runs[at - 1].ends + 400
    or run.ends - leader.ends <= run.starts - leader.starts - 18_000
}

pub fn Traffic.new(passing_margin: Int, is_caution: Bool) -> Traffic {
  Traffic { passing_margin, is_caution }
}

pub fn Traffic.can_pass(self, pace: Int, their_pace: Int) -> Bool {
  not @is_caution and their_pace - pace >= @passing_margin
}

// Runs a car's lap, behind those that have begun it already.
pub fn Traffic.run(edit self, car: Car, starts: Int, pace: Int) -> Run {
  // These limits only rule out an overflow. They come to more than thirty years.
  proved require 0 <= starts <= 1 << 40 and 0 <= pace <= 1 << 40
  proved require every run in @runs { 0 <= run.pace <= run.ends <= 1 << 40 }
  claim never panics
  claim @runs == old @runs + [result]
  claim @passing_margin == old @passing_margin and @is_caution == old @is_caution
  claim result.car == car and result.starts == starts and result.pace == pace

  // Under the green flag, a car only loses time to one that it isn't fast enough to pass.
  claim @is_caution or result.ends == starts + pace or any ahead in old @runs {
    ahead.pace - pace < @passing_margin and result.ends == ahead.ends + following_gap
  }

  var run = Run { car, starts, ends: starts + @allowed_pace(pace), pace, held_by: none }
  for ahead in @runs {
    if not @can_pass(pace, ahead.pace) and run.ends < ahead.ends + following_gap {
      run.ends = ahead.ends + following_gap
      run.held_by = ahead.car
    }
  }

  @runs.push(run)
  run
}

fn Traffic.allowed_pace(self, pace: Int) -> Int {
  if not @is_caution { return pace }
  max(pace, if @runs.is_empty() { safety_car_lap } else { catch_up_lap })
}
