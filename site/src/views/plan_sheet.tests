import test_tabs { BrowserTab, css }
import ../helpers { open_race }
import ../rules/caution { Caution }
import ../rules/field { Team }
import ../rules/fixtures {
  Stage, Style, example_after, order_after, place_after, procession, random_scenario, time_after,
}
import ../rules/plan { Stint }
import ../rules/race { Race }
import ../rules/scenario { Scenario }
import ../rules/simulation
import ../rules/tires { Rubber, TireSet }

with test_tabs

test "the sheet has each of our stints, with the gaps after it" {
  var race = procession(20).after(:add_stop(:okafor, 5, :h1)).after(:add_stop(:lindqvist, 5, :h2))
  race.apply(:add_stop(:lindqvist, 12, :m1))
  tab = open_race(race)
  tab.click("Print plan")
  expect tab.texts(css(".assumptions"))
    == ["20 laps, with no caution. A stop under green costs 21.0 s, and passing takes 0.8 s a lap."]
  expect tab.texts(css("#plan-okafor h3")) == ["Okafor starts P1 and finishes P9"]
  expect tab.texts(css("#plan-okafor tbody tr"))
    == ["1–5 M1 new Pit on 5 P9 DUA 17.4 s LIN 3.0 s", "6–20 H1 new Flag P9 DUA 17.4 s LIN 24.0 s"]
  expect tab.texts(css("#plan-lindqvist tbody tr")) == [
    "1–5 M2 new Pit on 5 P10 OKA 3.0 s – Waits 2.6 s for OKA.",
    "6–12 H2 new Pit on 12 P10 OKA 24.0 s –",
    "13–20 M1 5 laps old Flag P10 OKA 24.0 s –",
  ]
}

test "it warns of traffic, and says when a stop is under caution" {
  // Okafor is at the back of the queue after lap 3, behind a car that loses 0.5 s on 17 laps.
  race = procession(20).after(:caution(Caution { first: 1, last: 3 })).after(:deficit(:duarte, 500))
  tab = open_race(race.after(:add_stop(:okafor, 1, :h1)))
  tab.click("Print plan")
  expect tab.has_text(css(".assumptions"), "with a caution on laps 1–3.")
  expect tab.is_visible("Under caution. Loses 8.5 s behind DUA.")
}

test "the likely gaps are given with less and more wear" {
  // Twenty laps of this wear cost 19 s, and a fifth of that is 3.8 s.
  tab = open_race(procession(20).after(:rubber(:marlin, :m2, Rubber { pace: 0, wear_rate: 100 })))
  tab.click("Print plan")
  rows = tab.texts(css("#likely-result tbody tr"))
  expect rows[0] == "Okafor None P1 P1 P1"
  expect rows[9] == "Duarte None P10 +22.6 s P10 +18.8 s P10 +26.4 s"
}

test "a plan with a stop on every lap is printed whole, without the editor or the buttons" {
  var race = procession(40)
  for lap in 1..40 {
    race.apply(:add_stop(:okafor, lap, [TireSet.s1, :s2][lap % 2]))
  }

  tab = open_race(race)
  tab.click("Print plan")
  expect tab.is_visible("Close") and tab.is_visible(css(".timeline"))
  tab.set_printing(true)
  expect tab.texts(css("#plan-okafor tbody tr")).size == 40
  expect not tab.is_visible("Close") and not tab.is_visible(css(".timeline"))
}

test "a race that's under way is printed from its gaps, with the finished stints marked" {
  late = example_after(24).after(:gap(:okafor, 4000))
  tab = open_race(late.after(:move_stop(:okafor, 26, 28)))
  tab.click("Print plan")
  tab.set_printing(true)
  expect tab.is_visible("After lap 24")
  rows = tab.texts(css("#plan-okafor tbody tr"))
  expect rows[0] == "1–9 S1 new Pit on 9 P8 REY 0.4 s WAL 2.0 s Run"
  expect rows.map(row => row.ends_with("Run")) == [true, false, false]
  expect tab.texts(css("#likely-result tbody tr"))[2]
    == "Okafor 9, 28 P3 +4.7 s P3 +19.2 s P3 +6.8 s"
}

// The rest write out the sheet for a random race, from its recorded times.

fn stint_row(scenario: Scenario, race: Race, car: Car, stint: Stint) -> Text {
  var age: Int = scenario.rubber(car.team, stint.set).used_laps
  for lap in 1..stint.first {
    age += [car, car.teammate()].count(it => scenario.set_on(it, lap) == stint.set)
  }

  (order, place) = (order_after(race, stint.last), place_after(race, car, stint.last))
  gaps = [place - 2, place].map(at => {
    other = order.get(at) else return "–"
    "{other.code} {words.seconds(time_after(race, other, stint.last) - time_after(race, car, stint.last))}"
  })

  then = if stint.last == scenario.laps { "Flag" } else { "Pit on {stint.last}" }
  cells = [
    "{stint.first}–{stint.last}",
    stint.set.label,
    words.age(age),
    then,
    "P{place}",
    gaps[0],
    gaps[1],
  ]
  (cells + notes(scenario, race, car, stint.last)).join(" ")
}

fn notes(scenario: Scenario, race: Race, car: Car, lap: Int) -> List<Text> {
  if lap <= scenario.laps_run() { return ["Run"] }
  stop = race.lap(car, lap).stop else return []
  var notes = List<Text>()
  if scenario.is_caution(lap) { notes.push("Under caution.") }
  if stop.starts > stop.arrives {
    notes.push("Waits {words.seconds(stop.starts - stop.arrives)} for {car.teammate().code}.")
  }

  var losses = Map<Car, Int>()
  for number in lap + 1..=scenario.laps {
    run = race.lap(car, number)
    if run.held_by is some(ahead) and not scenario.is_caution(number) {
      losses.get_or_insert(ahead, 0) += run.ends - run.starts - run.pace
    }

    if run.stop is not none { break }
  }

  if losses.keys().max_by(it => losses[it]) is some(worst) {
    notes.push("Loses {words.seconds(losses[worst])} behind {worst.code}.")
  }

  notes
}

fn result_cell(race: Race, car: Car) -> Text {
  flag = race.laps()
  winner = order_after(race, flag)[0]
  if car == winner { return "P1" }
  "P{place_after(race, car, flag)} {words.signed(race.lap(car, flag).ends - race.lap(winner, flag).ends)} s"
}

// The race that comes of entering a number of fifths of each set's wear.
fn with_fifths_of_wear(take scenario: Scenario, fifths: Size) -> Race {
  for team in Team.all {
    for set in TireSet.all {
      rubber = scenario.rubber(team, set)
      scenario.apply(:rubber(team, set, Rubber {
        ..rubber,
        wear_rate: min(rubber.wear_rate * fifths / 5, 600),
      }))
    }
  }

  simulation.run(scenario)
}

fn expect_sheet_for(tab: BrowserTab, scenario: Scenario) {
  race = simulation.run(scenario)
  tab.click("Print plan")
  expect tab.texts(css(".sheet > header > b"))
    == if scenario.laps_run() == 0 { [] } else { ["After lap {scenario.laps_run()}"] }
  for car in [Car.okafor, :lindqvist] {
    slot = 1 + (scenario.grid.find(car) else panic("it isn't on the grid"))
    expect tab.texts(css("#plan-{car.name} h3"))
      == ["{car.driver} starts P{slot} and finishes P{place_after(race, car, scenario.laps)}"]
    expect tab.texts(css("#plan-{car.name} tbody tr"))
      == scenario.stints(car).map(stint => stint_row(scenario, race, car, stint))
  }

  races = [race, with_fifths_of_wear(scenario, 4), with_fifths_of_wear(scenario, 6)]
  expect tab.texts(css("#likely-result tbody tr")) == order_after(race, scenario.laps).map(car => {
    stops = scenario.stops(car).map(lap => "{lap}").join(", ")
    "{car.driver} {if stops.is_empty() { "None" } else { stops }} {races.map(it => result_cell(it, car)).join(" ")}"
  })

  tab.click("Close")
}

test "on a random race, the sheet has the race's gaps, and the new ones once a stop is moved" {
  set_time_limit(120s)
  scenario = random_scenario(u32(each(0..6)), each(Style.all), stage: each(Stage.all))
  tab = open_race(scenario)
  expect_sheet_for(tab, scenario)

  var moved = copy scenario
  for car in [Car.okafor, :lindqvist] {
    stop = scenario.stops(car).last() else continue
    tab.press_in("{car.driver}'s stop on lap {stop}", "right")
    if stop + 1 < scenario.laps {
      moved.apply(:move_stop(car, stop, stop + 1)) catch _ {}
    }
  }

  expect_sheet_for(tab, moved)
}
