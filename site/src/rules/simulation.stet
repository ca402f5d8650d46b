// Runs what's left of a scenario's race. Things happen strictly in order of time, so that whoever
// reaches a pit box first is served first. Only a `Traffic` times a lap, and only a `Garage`
// changes tires, so their rules hold throughout. regulations.stet says what that means for the
// finished race.
import ./field { Car, Team }
import ./garage { Garage }
import ./plan { Stint }
import ./race { Lap, Race, Stop, Turn }
import ./regulations
import ./scenario { Scenario }
import ./setup { max_laps }
import ./standing
import ./traffic { Run, Traffic, following_gap }

part proofs/events, proofs/boxes, proofs/passing, proofs/limits

// The claims hold from one event to the next. Those about its own state are defined in proofs/.
type Simulation { scenario: Scenario, garages: List<Garage>, traffic: List<Traffic>, race: Race }
  claim identical(@race.past, @scenario.past)
  claim @agrees_with_garages()
  claim @agrees_with_traffic()
  claim @keeps_time()
  claim @has_small_times()
  claim regulations.starts_from_the_grid(@scenario, @race)
  claim regulations.runs_laps_back_to_back(@race)
  claim regulations.pays_for_wear(@scenario, @race)
  claim regulations.pays_for_stops(@scenario, @race)
  claim @knows_its_last_stops()
  claim @has_laps_in_order()
  claim @has_served_in_turn()
  claim @has_waited_for_sets()
  claim regulations.takes_turns_in_the_box(@scenario, @race)
  claim regulations.waits_no_longer_than_it_must(@race)

// What a car does next, and when.
data Event { time: Int, car: Car, is_stop: Bool }

pub fn run(scenario: Scenario) -> Race {
  claim never panics
  claim terminates
  claim regulations.is_complete(scenario, result)
  claim regulations.starts_from_the_grid(scenario, result)
  claim regulations.keeps_the_past(scenario, result)
  claim regulations.runs_laps_back_to_back(result)
  claim regulations.pays_for_wear(scenario, result)
  claim regulations.pays_for_stops(scenario, result)
  claim regulations.takes_turns_in_the_box(scenario, result)
  claim regulations.waits_no_longer_than_it_must(result)
  claim regulations.stacks_teammates(result)
  claim regulations.never_shares_a_set(scenario, result)
  claim regulations.passes_only_with_the_advantage(scenario, result)
  claim regulations.loses_time_only_to_traffic(scenario, result)
  claim regulations.bunches_under_caution(scenario, result)
  claim has_gaps_that_can_be_kept(result)

  margin = scenario.conditions.passing_margin
  var simulation = Simulation {
    scenario,
    garages: Team.all.map(team => Garage(scenario.plan(team), lap: scenario.laps_run() + 1)),
    traffic: List.filled_by(scenario.laps, at => Traffic(margin, scenario.is_caution(at + 1))),
    race: Race {
      grid_times: grid_times(scenario),
      past: scenario.past,
      cars: Car.all.map(_ => List<Lap>()),
    },
  }

  while simulation.next_event() is some(event) {
    decreases most_progress - simulation.progress()

    proof is_bounded(simulation)
    if event.is_stop {
      simulation.make_stop(event.car, event.time)
    } else {
      simulation.begin_lap(event.car, event.time)
    }
  }

  prove every car: Car { simulation.race.laps_begun(car) == scenario.laps } by {
    nobody_is_stranded(simulation, car)
  }

  proof is_bounded(simulation)
  proof serves_one_lap_in_order(scenario, simulation.race)
  proof keeps_sets_apart(scenario, simulation.race)
  proof keeps_the_passing_rule(simulation)
  proof times_laps_by_the_flag(simulation)
  proof bunches_the_field(scenario, simulation.race)
  simulation.race
}

fn grid_times(scenario: Scenario) -> List<Int> {
  claim never panics
  claim result.size == Car.all.size
  claim every slot, car in scenario.grid { result[Int(car)] == 400 * slot }

  // Ten slots hold all ten cars, so none is on the grid twice.
  proof pigeonhole(Car.all, car => car, scenario.grid)
  Car.all.map(
    car => following_gap * (scenario.grid.find(car) else panic("every car is on the grid"))
  )
}

fn Simulation.next_event(self) -> Event? {
  claim if result is some(event) {
    @is_next(event)
  } else {
    every car: Car { not @can_move(car) }
  }

  var next: Event? = none
  for at, car in Car.all {
    invariant if next is some(it) { Int(it.car) < at and @is_due_for(it) }
    invariant every other: Car {
      if Int(other) < at and @can_move(other) {
        next is some(it) and (other == it.car or @next_turn(it.car) < @next_turn(other))
      }
    }

    event = @event_for(car) else continue
    if next is some(soonest) and @turn(soonest.car, soonest.time) < @turn(car, event.time) {
      continue
    }

    next = event
  }

  next
}

// A car's turn to do its next thing at `time`.
fn Simulation.turn(self, car: Car, time: Int) -> Turn {
  claim result == regulations.turn(@scenario, car, @race.laps_begun(car), time)

  @race.turn(car, @race.laps_begun(car), time)
}

// There's none for a car that's on its last lap, or is waiting for a set that its teammate has.
fn Simulation.event_for(self, car: Car) -> Event? {
  claim never panics
  claim if result is some(event) {
    event.car == car and @is_due_for(event)
  } else {
    not @can_move(car)
  }

  proof is_bounded(self)
  number = @race.laps_begun(car)
  garage = @garages[Int(car.team)]
  if number == @scenario.laps { return none }
  if garage.lap(car.seat) > number or not garage.plan.stops_on(car.seat, number) {
    return Event { time: @race.time(car, number), car, is_stop: false }
  }

  if not garage.can_go_on(car.seat) { return none }
  Event { time: @race.lap(car, number).ends + lane_loss(@scenario, number) / 2, car, is_stop: true }
}

// A stop costs less under caution, since the cars that stay out are slow too.
fn lane_loss(scenario: Scenario, lap: Int) -> Int {
  loss = scenario.conditions.lane_loss
  if scenario.is_caution(lap) { loss / 2 } else { loss }
}

fn Simulation.make_stop(edit self, car: Car, arrives: Int) {
  proved require @is_next(Event { time: arrives, car, is_stop: true })
  claim never panics
  claim identical(@scenario, old @scenario)
  claim @progress() > old @progress()

  proof is_served_in_turn(self, car)
  proof is_served_after_their_stops(self, car)
  proof is_bounded(self)
  proof has_a_small_last_visit(self, car.team)

  // allow(slow-guard): checking that the set is ready only reads the laps between the two cars.
  visit = @garages[Int(car.team)].serve(car.seat, arrives, @scenario.conditions.stop_time)
  lane = lane_loss(@scenario, visit.lap)
  rejoins = visit.leaves + (lane - lane / 2)
  @race.cars[Int(car)][visit.lap - @race.first_lap()].stop = Stop {
    arrives,
    starts: visit.starts,
    leaves: visit.leaves,
    rejoins,
  }

  // No other stop has changed.
  prove every it: Car {
    @race.laps_begun(it) == (old self).race.laps_begun(it)
      and every lap in @race.first_lap()..=@race.laps_begun(it) {
        (it == car and lap == visit.lap)
          or identical(@race.lap(it, lap), (old self).race.lap(it, lap))
      }
  }

  proof keeps_turns_in_the_box(@scenario, (old self).race, @race, car, visit.lap)

  // This car's next turn is now later, and no other car's has moved.
  prove @next_time(car) > arrives and (old self).next_time(car) == arrives
  prove every it: Car {
    it == car
      or (@next_turn(it) == (old self).next_turn(it)
        and @has_yet_to_stop(it) == (old self).has_yet_to_stop(it))
  }
}

fn Simulation.begin_lap(edit self, car: Car, starts: Int) {
  proved require @is_next(Event { time: starts, car, is_stop: false })
  claim @is_a_lap_on(old self, car)
  claim @progress() > old @progress()

  edit garage = @garages[Int(car.team)]
  if garage.lap(car.seat) == @race.laps_begun(car) { garage.wave_by(car.seat) }
  @run_lap(car, starts)
}

fn Simulation.run_lap(edit self, car: Car, starts: Int) {
  proved require @is_due(car, starts)
  proved require @is_before(starts, car) and @is_first_in_line(starts, car)
  claim never panics
  claim @is_a_lap_on(old self, car) and identical(@garages, old @garages)
  claim @progress() > old @progress()

  number = @garages[Int(car.team)].lap(car.seat)
  proof is_bounded(self)
  proof has_small_runs(self, number)
  proof follows_their_stops(self, car, starts)
  prove every ahead in @traffic[number - 1].runs {
    regulations.turn(@scenario, ahead.car, number - 1, ahead.starts)
      < regulations.turn(@scenario, car, number - 1, starts)
  } by {
    prove @has_recorded(number, ahead)
  }

  prove 0 <= starts <= @latest_time()
  run = @traffic[number - 1].run(car, starts, @scenario.clear_lap(car, number))
  prove run.ends <= old @latest_time() + 300_000
  @race.cars[Int(car)].push(Lap { starts, ends: run.ends, pace: run.pace, held_by: run.held_by })

  // No lap has begun later than this one, and no car is due to move before it.
  prove @has_begun_by(starts) and @next_time(car) > starts
  prove every it: Car {
    it == car
      or not @can_move(it)
      or ((old self).can_move(it)
        and @next_time(it) == (old self).next_time(it)
        and @next_time(it) >= starts)
  }

  // Any stop that the teammate has made came before this lap began.
  prove every their_lap in @race.first_lap()..=@race.laps_begun(car.teammate()) {
    if @race.lap(car.teammate(), their_lap).stop is some(theirs) { theirs.arrives <= starts }
  }

  prove every it: Car {
    it == car
      or @race.laps_begun(it) == 0
      or (@has_yet_to_stop(it) == (old self).has_yet_to_stop(it)
        and @next_turn(it) == (old self).next_turn(it))
  }
}
