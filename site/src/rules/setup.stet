// The figures that a race is set up with, and their limits. Times are in milliseconds.
import json { Json }

pub const min_laps = 10
pub const max_laps = 78
pub const max_deficit = 5000
pub const max_passing_margin = 3000
pub const min_lane_loss = 10_000
pub const max_lane_loss = 35_000
pub const min_stop_time = 2000
pub const max_stop_time = 12_000

pub type RaceLaps = Int where min_laps <= it <= max_laps
pub type PassingMargin = Int where 0 <= it <= max_passing_margin
pub type LaneLoss = Int where min_lane_loss <= it <= max_lane_loss
pub type StopTime = Int where min_stop_time <= it <= max_stop_time

// What a car adds to every lap, which the page calls its pace.
pub type Deficit = Int where 0 <= it <= max_deficit

// To pass, a car has to be `passing_margin` a lap faster. A stop costs `lane_loss` for the slow
// drive down the pit lane, and `stop_time` standing in the box.
pub data Conditions {
  passing_margin: PassingMargin = 800,
  lane_loss: LaneLoss = 18_000,
  stop_time: StopTime = 3000,
}

pub Conditions is Json
