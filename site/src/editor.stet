// The scenario that's being edited, and the race that it gives. It's saved at every change.
import json
import storage
import extra/undo
import widgets/toasts
import ./rules/cheap_stops
import ./rules/example
import ./rules/field { Car }
import ./rules/scenario { Change, Refusal, Scenario }
import ./rules/simulation
import ./views/words

var history = undo.History<Scenario>.new(max_steps: 200)

// A change that's shown while it's being dragged, and hasn't been made yet.
pub var draft: Change? = none

// Earlier versions saved the race in `:local`.
var first_race =
  json.try_decode<Scenario>(Storage.get(:local, "scenario") else "") else example.scenario()

// This area outlasts a crash of the browser. Undo is cleared when another tab saves, or it would
// erase that tab's work.
live saved = storage.slot("scenario", @first_race, area: :unsent, on.outside_change: {
  @history.clear()
  @draft = none
})

pub live committed = @saved.value

// Undo and another tab add and remove stops too, so code that follows the stops watches this, and
// not their controls.
pub live committed_stops = Car.all.map(car => @committed.stops(car))

pub live scenario = if @draft is some(change) {
  @committed.after(change) catch _ { @committed }
} else {
  @committed
}

pub live race = simulation.run(@scenario)
pub live can_undo = @history.can_undo()
pub live can_redo = @history.can_redo()

// Makes a change, or says why it can't be made and returns false.
pub fn apply(change: Change) -> ignorable Bool {
  changed = @saved.value.after(change) catch refusal {
    explain(refusal)
    return false
  }

  replace_with(changed)
  true
}

// However many cars come in, it's one change.
pub fn pit_under_caution() {
  var changed = copy @saved.value
  lap = cheap_stops.pit_lap(changed) else return explain(:outdated)
  reaction = cheap_stops.bring_in(edit changed, lap)
  replace_with(changed)
  toasts.show(words.brought_in(reaction.brought_in, lap))
  if not reaction.left_out.is_empty() { toasts.show(words.left_out(reaction.left_out)) }
}

pub fn start_over() {
  replace_with(example.scenario())
  toasts.show("This is the example race again. Undo brings yours back.")
}

pub fn set_draft(change: Change?) { @draft = change }

// A warning would never be replaced, so holding down a key would pile them up.
pub fn explain(refusal: Refusal) { toasts.show(words.refusal(refusal)) }

fn replace_with(scenario: Scenario) {
  if scenario != @saved.value { @history.record(@saved.value) }
  save(scenario)
}

// A draft only fits the scenario that it was made for.
fn save(scenario: Scenario) {
  @draft = none
  if scenario != @saved.value { @saved.set(scenario) }
}

pub fn undo() {
  var restored = copy @saved.value
  if @history.undo(edit restored) { save(restored) }
}

pub fn redo() {
  var restored = copy @saved.value
  if @history.redo(edit restored) { save(restored) }
}
