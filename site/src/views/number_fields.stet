// Fields for the scenario's numbers. Each turns down an entry that's out of range, and says why.
import widgets/toasts

type Seconds = Decimal(3)

// The time is given and sent in milliseconds, and is from 0 to `limit`.
pub view SecondsField(label: Str, time: Int, limit: Int, on.enter: Int) {
  fn enter(seconds: Seconds) {
    if 0 <= seconds.units <= limit { return on.enter(seconds.units) }
    toasts.show("{label} has to be from 0 to {F64(limit) / 1000.0} s.")
  }

  <input
    type="number"
    aria-label={label}
    min="0"
    step="0.005"
    value={Seconds.units(time)}
    on.change={enter(value)}
  />
}

pub view LapsField(label: Str, laps: Int, limit: Int, on.enter: Int) {
  fn enter(count: Int) {
    if 0 <= count <= limit { return on.enter(count) }
    toasts.show("{label} has to be from 0 to {limit} laps.")
  }

  <input type="number" aria-label={label} min="0" value={laps} on.change={enter(value)}/>
}
