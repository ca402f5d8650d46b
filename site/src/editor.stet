// The scenario that's being edited, and the race that it gives.
import ./rules/example
import ./rules/simulation

pub var scenario = example.scenario()
pub live race = simulation.run(@scenario)
