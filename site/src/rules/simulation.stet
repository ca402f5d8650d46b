// Runs a scenario's race. Things happen strictly in order of time, so that whoever reaches a pit
// box first is served first. Only a `Traffic` times a lap, and only a `Garage` changes tires, so
// their rules hold throughout.
import ./field { Car, Team }
import ./garage { Garage }
import ./race { Lap, Race, Stop }
import ./scenario { Scenario }
import ./traffic { Traffic, following_gap }

type Simulation {
  scenario: Scenario,
  garages: List<Garage>,
  traffic: List<Traffic>,
  cars: List<List<Lap>>,
}

// What a car does next, and when.
data Event { time: Int, car: Car, is_stop: Bool }

pub fn run(scenario: Scenario) -> Race {
  margin = scenario.conditions.passing_margin
  var simulation = Simulation {
    scenario,
    garages: Team.all.map(team => Garage(scenario.plan(team))),
    traffic: List.filled_by(scenario.laps, at => Traffic(margin, scenario.is_caution(at + 1))),
    cars: Car.all.map(_ => List<Lap>()),
  }

  for slot, car in scenario.grid { simulation.run_lap(car, slot * following_gap) }
  while simulation.next_event() is some(event) {
    if event.is_stop {
      simulation.make_stop(event.car, event.time)
    } else {
      simulation.begin_lap(event.car, event.time)
    }
  }

  Race { cars: simulation.cars }
}

fn Simulation.next_event(self) -> Event? {
  Car.all.filter_map(car => @event_for(car)).min_by(event => event.time)
}

// There's none for a car that's on its last lap, or is waiting for a set that its teammate has.
fn Simulation.event_for(self, car: Car) -> Event? {
  number = @cars[Int(car)].size
  lap = @cars[Int(car)][number - 1]
  garage = @garages[Int(car.team)]
  if number == @scenario.laps { return none }
  if lap.stop is not none or not garage.plan.stops_on(car.seat, number) {
    return Event { time: lap.done(), car, is_stop: false }
  }

  if not garage.can_go_on(car.seat) { return none }
  Event { time: lap.ends + @lane_loss(number) / 2, car, is_stop: true }
}

// A stop costs less under caution, since the cars that stay out are slow too.
fn Simulation.lane_loss(self, lap: Int) -> Int {
  loss = @scenario.conditions.lane_loss
  if @scenario.is_caution(lap) { loss / 2 } else { loss }
}

fn Simulation.make_stop(edit self, car: Car, arrives: Int) {
  // allow(slow-guard): checking that the set is ready only reads the laps between the two cars.
  visit = @garages[Int(car.team)].serve(car.seat, arrives, @scenario.conditions.stop_time)
  lane_loss = @lane_loss(visit.lap)
  rejoins = visit.leaves + (lane_loss - lane_loss / 2)
  @cars[Int(car)][visit.lap - 1].stop = Stop {
    arrives,
    starts: visit.starts,
    leaves: visit.leaves,
    rejoins,
  }
}

fn Simulation.begin_lap(edit self, car: Car, starts: Int) {
  edit garage = @garages[Int(car.team)]
  if garage.lap(car.seat) == @cars[Int(car)].size { garage.wave_by(car.seat) }
  @run_lap(car, starts)
}

fn Simulation.run_lap(edit self, car: Car, starts: Int) {
  number = @garages[Int(car.team)].lap(car.seat)
  run = @traffic[number - 1].run(car, starts, @scenario.clear_lap(car, number))
  @cars[Int(car)].push(Lap { starts, ends: run.ends, pace: run.pace, held_by: run.held_by })
}
