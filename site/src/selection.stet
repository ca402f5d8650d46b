// The car and the stop that the strategist is looking at.
import widgets/toasts
import ./editor
import ./playback
import ./preview
import ./rules/field { Car }
import ./rules/split

pub var car = Car.okafor

// A stop is known by its place among the car's stops, which stays the same while it's moved.
var wanted_stop = 1

pub live stops = editor.scenario.stops(@car)

// The lap of the selected stop, unless the car has none.
pub live stop = @stops.get(min(@wanted_stop, @stops.size - 1))

// The same, unless it's been made.
pub live coming_stop = if @stop is some(lap) and editor.scenario.has_run(lap) {
  none
} else {
  @stop
}

pub fn select_car(car: Car) { @car = car }

pub fn select_stop(car: Car, lap: Int) {
  @car = car
  @wanted_stop = editor.scenario.stops(car).count(stop => stop < lap)
  preview.point_at(none)
  playback.follow_selection()
}

// Splits a stint at the end of `lap`, unless there's a stop there already, and selects that stop.
pub fn stop_on(car: Car, lap: Int) {
  if split.at(editor.scenario, car, lap) is some(change) {
    editor.apply(change)
  } else if not editor.scenario.stops(car).has(lap) {
    if editor.scenario.has_run(lap) { return editor.explain(:already_run(lap)) }
    return toasts.show("No tire set is free for {car.driver} after lap {lap}.")
  }

  select_stop(car, lap)
}
