// The car and the stop that the strategist is looking at.
import widgets/toasts
import ./editor
import ./playback
import ./preview
import ./rules/choice { Choice }
import ./rules/field { Car }
import ./rules/split

pub var car = Car.okafor

// This is among the saved race's stops, so a drag that comes back leaves it as it was.
var choice = Choice { stops: [], place: 1 }

// The lap of the selected stop, unless the car has none.
pub live stop = @choice.among(editor.scenario.stops(@car)).lap()

// The same, unless it's been made.
pub live coming_stop = if @stop is some(lap) and editor.scenario.has_run(lap) {
  none
} else {
  @stop
}

task follow_stops {
  restart on editor.committed_stops

  @choice = @choice.among(editor.committed.stops(@car))
}

pub fn select_car(car: Car) {
  @car = car
  @choice.stops = editor.committed.stops(car)
}

pub fn select_stop(car: Car, lap: Int) {
  select_car(car)
  @choice.place = @choice.stops.count(stop => stop < lap)
  preview.point_at(none)
  playback.follow_selection()
}

// Splits a stint at the end of `lap`, unless there's a stop there already, and selects that stop.
pub fn stop_on(car: Car, lap: Int) {
  if split.at(editor.scenario, car, lap) is some(change) {
    editor.apply(change)
  } else if not editor.scenario.stops(car).has(lap) {
    if editor.scenario.has_run(lap) { return editor.explain(:already_run(lap)) }
    return toasts.show("No tire set is free for {car.driver} after lap {lap}.")
  }

  select_stop(car, lap)
}
