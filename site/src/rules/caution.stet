// The laps on which the field follows the safety car. traffic.stet has what that does to a lap.
import json { Json }
import ./setup { RaceLaps }

pub data Caution { first: Int, last: Int } where 1 <= first <= last
pub Caution is Json

pub fn Caution.laps(self) -> Int { @last - @first + 1 }

// The same period from another lap, or as near to that as fits in a race of `race_laps`.
pub fn Caution.moved_to(self, first: Int, race_laps: RaceLaps) -> Caution {
  claim result.last <= race_laps and result.laps() == min(@laps(), race_laps)

  laps = min(@laps(), race_laps)
  start = first.clamp(1, race_laps - laps + 1)
  Caution { first: start, last: start + laps - 1 }
}
