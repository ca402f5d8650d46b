// Where the field stood after a lap that has been run. Times are in milliseconds.
import json { Json }
import ./field { Car }

pub const max_typed_gap = 999_000

pub type TypedGap = Int where 0 <= it <= max_typed_gap

// A forecast's gap may be wider than any that can be typed. This limit, for each lap of the race,
// only rules out an overflow. It's more than a week.
pub const max_gap_a_lap = 1_000_000_000

// The lists are in the order of `Car.all`. The gaps count any stop on the lap, and only their
// differences matter. The paces are kept so that no later edit can settle a dead heat another way.
pub data Standing { gaps: List<Int>, paces: List<Int> }
  where gaps.size == Car.all.size and paces.size == Car.all.size

pub Standing is Json

pub fn Standing.gap(self, car: Car) -> Int { @gaps[Int(car)] }

pub fn Standing.pace(self, car: Car) -> Int { @paces[Int(car)] }
