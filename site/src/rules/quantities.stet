// Each kind of number that can be typed: its unit, its range, and how it steps.
import ./entries { Unit }
import ./forecast
import ./setup { RaceLaps }
import ./standing
import ./tires

// A number is from 0 to `limit`, in `unit`, and `range` says so in a notice's words. The up and
// down keys, and any arrows that are drawn, move it by `step`, to a multiple of `grain`.
pub data Quantity {
  unit: Unit,
  limit: Int,
  range: Text,
  step: Int = 1,
  grain: Int = 1,
  has_arrows: Bool = false,
}

// There's always a lap left to run.
pub fn laps_run(race_laps: RaceLaps) -> Quantity {
  limit = race_laps - 1
  Quantity { unit: :laps, limit, range: "a whole number from 0 to {limit}" }
}

pub const gap = Quantity {
  unit: :milliseconds,
  limit: standing.max_typed_gap,
  range: "from 0 to {standing.max_typed_gap / 1000} s, to a thousandth",
  step: 1000,
}

pub const age = Quantity {
  unit: :laps,
  limit: tires.max_used_laps,
  range: "from 0 to {tires.max_used_laps} laps",
  has_arrows: true,
}

pub const car_pace = lap_cost(setup.max_deficit)
pub const set_pace = lap_cost(tires.max_pace)
pub const wear = lap_cost(forecast.max_planned_wear)

// A time that's added to a lap.
fn lap_cost(limit: Int) -> Quantity {
  range = "from 0 to {F64(limit) / 1000.0} s"
  Quantity { unit: :milliseconds, limit, range, step: 5, grain: 5, has_arrows: true }
}

pub fn Quantity.allows(self, number: Int) -> Bool { 0 <= number <= @limit }

// A step down stops at 0. One up may pass the limit, to be refused as an entry would be.
pub fn Quantity.stepped(self, number: Int, is_up: Bool) -> Int {
  if is_up { return number.floor_div(@grain) * @grain + @step }
  max(number.ceil_div(@grain) * @grain - @step, 0)
}
