// The scenario that's being edited, and the race that it gives. It's saved at every change.
import storage
import extra/undo
import widgets/toasts
import ./rules/example
import ./rules/scenario { Change, Scenario }
import ./rules/simulation
import ./views/words

var history = undo.History<Scenario>.new(max_steps: 200)

// Undo is cleared when another tab saves, or it would erase that tab's work.
live saved = storage.slot("scenario", example.scenario(), on.outside_change: @history.clear())

pub live scenario = @saved.value
pub live race = simulation.run(@scenario)
pub live can_undo = @history.can_undo()
pub live can_redo = @history.can_redo()

// Makes a change, or says why it can't be made and returns false.
pub fn apply(change: Change) -> ignorable Bool {
  changed = @saved.value.after(change) catch clash {
    toasts.show(words.clash(clash), kind: :warning)
    return false
  }

  replace_with(changed)
  true
}

fn replace_with(scenario: Scenario) {
  if scenario == @saved.value { return }
  @history.record(@saved.value)
  @saved.set(scenario)
}

pub fn undo() {
  var restored = copy @saved.value
  if @history.undo(edit restored) { @saved.set(restored) }
}

pub fn redo() {
  var restored = copy @saved.value
  if @history.redo(edit restored) { @saved.set(restored) }
}
