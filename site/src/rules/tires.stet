// The tire sets that each team has, and what they cost in lap time. Times are in milliseconds.
import json { Json }

pub table Compound | label: Str | pace: Pace | wear_rate: WearRate {
  soft             | "Soft"     | 0          | 110
  medium           | "Medium"   | 500        | 65
  hard             | "Hard"     | 1000       | 40
}

// Every team has one of each of these, which its two cars share.
pub table TireSet | label: Str | compound: Compound {
  s1              | "S1"       | :soft
  s2              | "S2"       | :soft
  s3              | "S3"       | :soft
  m1              | "M1"       | :medium
  m2              | "M2"       | :medium
  m3              | "M3"       | :medium
  h1              | "H1"       | :hard
  h2              | "H2"       | :hard
}

pub TireSet is Json

pub const max_pace = 5000
pub const max_wear_rate = 600
pub const max_used_laps = 30

pub type Pace = Int where 0 <= it <= max_pace
pub type WearRate = Int where 0 <= it <= max_wear_rate
pub type UsedLaps = Int where 0 <= it <= max_used_laps

// `pace` is what a new set adds to a lap, and `wear_rate` is what each lap on it adds to that.
// `used_laps` is how far it had run before the race.
pub data Rubber { pace: Pace, wear_rate: WearRate, used_laps: UsedLaps = 0 }
pub Rubber is Json

pub fn Rubber.new(compound: Compound) -> Rubber {
  Rubber { pace: compound.pace, wear_rate: compound.wear_rate }
}

// How old the set is, in laps, once it has done `raced_laps` of this race.
pub fn Rubber.age(self, raced_laps: Size) -> Int { @used_laps + raced_laps }

// What the set adds to its next lap.
pub fn Rubber.lap_cost(self, raced_laps: Size) -> Int {
  claim result >= @pace

  @pace + @wear_rate * @age(raced_laps)
}

expect Rubber { pace: 500, wear_rate: 60, used_laps: 3 }.lap_cost(7) == 1100
expect Rubber(:soft).lap_cost(0) == 0
