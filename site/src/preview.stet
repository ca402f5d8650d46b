// The stop that the page is previewing. That's the split under the pointer, as if it had been made,
// or else the selected stop, if that's still to come.
import ./editor
import ./rules/field { Car }
import ./rules/rejoin
import ./rules/simulation
import ./rules/split
import ./selection

var pointed_at: (Car, Int)? = none

live split_scenario = if @pointed_at is some((car, lap))
    and split.at(editor.scenario, car, lap) is some(change) {
  editor.scenario.after(change) catch _ { none }
} else {
  none
}

pub live is_split = @split_scenario is not none
pub live scenario = @split_scenario else editor.scenario
pub live race = if @is_split { simulation.run(@scenario) } else { editor.race }

pub live stop = if @is_split {
  @pointed_at
} else {
  selection.coming_stop.map(lap => (selection.car, lap))
}

pub live outlook = @stop.map(((car, lap)) => rejoin.at_stop(@scenario, @race, car, lap))

pub fn point_at(place: (Car, Int)?) {
  if place != @pointed_at { @pointed_at = place }
}
