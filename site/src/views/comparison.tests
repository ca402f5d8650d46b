import test_tabs { css }
import ../helpers {
  finish_of, open_race, save_from_another_tab, saved_race, stops_of, take_notices,
}
import ../rules/fixtures { Style, place_after, procession, random_scenario }
import ../rules/scenario { Scenario }
import ../rules/simulation
import ../rules/tires { Rubber }

with test_tabs

// Okafor starts last, on two sets that each wear by 0.1 s a lap. Stopping n laps from half distance
// costs 0.1 n² s.
fn stop_on(lap: Int) -> Scenario {
  var scenario = procession(20).after(:grid_slot(:okafor, 9))
  scenario.apply(:rubber(:kestrel, :m1, Rubber { pace: 0, wear_rate: 100 }))
  scenario.apply(:rubber(:kestrel, :h1, Rubber { pace: 0, wear_rate: 100 }))
  scenario.after(:add_stop(:okafor, lap, :h1))
}

test "nearby laps are compared with the plan, and pressing one moves the stop" {
  tab = open_race(stop_on(8))
  expect tab.texts(css(".option .time"))
    == ["+3.2", "+2.1", "+1.2", "+0.5", "0.0", "−0.3", "−0.4", "−0.3", "0.0"]
  expect tab.texts(css(".advice")) == ["Best is 2 laps later: P10, 0.4 s faster."]
  expect tab.texts(css(".best > b:first-child")) == ["10"]
  bars = tab.bounding_boxes(css(".option .bar"))
  tallest = tab.bounding_boxes(css("button .bars"))[0].height / 2.0
  expect (bars[0].height - tallest).abs() < 0.5
    and (bars[2].height - tallest * 1.2 / 3.2).abs() < 0.5
  expect tab.count(css(".option .bar.slower")) == 4

  tab.click("Stop on lap 10: rejoins P10, finishes P10, 0.4 s faster")
  expect stops_of(tab, :okafor) == ["10"]
  expect tab.texts(css(".advice")) == ["No nearby lap beats lap 10."]
}

test "each lap has its own positions on rejoining and at the flag" {
  // Duarte loses 2 s a lap, and is a whole stop behind from lap 9. Before that, Okafor gets stuck.
  var scenario = procession(20).after(:deficit(:duarte, 2000)).after(:deficit(:walsh, 1000))
  scenario.conditions.passing_margin = 3000
  tab = open_race(scenario.after(:add_stop(:okafor, 8, :h1)))
  expect tab.texts(css(".option .rejoins"))
    == ["P10", "P10", "P10", "P10", "P10", "P9", "P9", "P9", "P9"]
  expect tab.texts(css(".option .finishes"))
    == ["P10", "P10", "P10", "P10", "P10", "P9", "P9", "P9", "P9"]

  scenario.conditions.passing_margin = 800
  save_from_another_tab(tab, scenario.after(:add_stop(:okafor, 8, :h1)))
  expect tab.texts(css(".option .rejoins"))[4] == "P10"
    and tab.texts(css(".option .finishes"))[4] == "P8"
}

test "a lap that can't be used says why" {
  tab = open_race(stop_on(3).after(:add_stop(:lindqvist, 6, :m1)))
  expect tab.texts(css(".option small")) == ["No room", "No room", "Set in use", "Set in use"]
  tab.click("Stop on lap 6: the set is in use")
  expect stops_of(tab, :okafor) == ["3"]
  expect take_notices(tab)
    == ["M1 is on the team's other car on lap 7, and needs a lap in the garage between cars."]
}

test "the labels on laps that are run stay in their own columns" {
  set_time_limit(120s)
  tab = open_race(stop_on(9).after(:laps_run(8)))
  tab.resize(each(320, 390, 900, 1440), 800)
  expect tab.texts(css(".option small")) == List.filled(4, "Already run")
  boxes = tab.bounding_boxes(css("button.option:disabled, .option small"))
  for at in 0..8 by 2 {
    (column, label) = (boxes[at], boxes[at + 1])
    expect column.x + 1.0 < label.x and label.x + label.width < column.x + column.width - 1.0
  }
}

test "on a random race, each nearby lap's figures are what happens once it's pressed" {
  set_time_limit(120s)
  seed = each(0..4)
  scenario = random_scenario(u32(seed), each(Style.all))
  stops = Car.all.flat_map(car => scenario.stops(car).map(lap => (car, lap)))

  // Few stops have a lap nearby that the tires rule out, so half of the runs look for one.
  hemmed_in = stops.first_where(
    ((car, stop)) => compare.alternatives(scenario, car, stop).any(it => it.verdict is :blocked(_))
  )
  (car, stop) = (if seed % 2 == 0 { hemmed_in } else { none }) else stops[seed * 37 % stops.size]
  planned = simulation.run(scenario).lap(car, scenario.laps).ends
  tab = open_race(scenario)
  tab.press_in("{car.driver}'s stop on lap {stop}", "enter")
  for at in 0..9 {
    (option, lap) = (css(".options button:nth-of-type({at + 1})"), stop + at - 4)
    (label, shown) = (tab.name_of(option), tab.texts(option))
    if label.ends_with("no room") {
      expect tab.is_disabled(option)
      continue
    }

    tab.click(option)
    moved = saved_race(tab)
    if label.ends_with("the set is in use") {
      expect moved == scenario
      continue
    }

    expect moved == scenario.after(:move_stop(car, stop, lap))
    race = simulation.run(moved)
    (rejoins, finishes) = (place_after(race, car, lap), place_after(race, car, moved.laps))
    loss = race.lap(car, moved.laps).ends - planned
    expect shown == ["{lap} {words.signed(loss)} P{rejoins} P{finishes}"]
    expect label
      == "Stop on lap {lap}: rejoins P{rejoins}, finishes P{finishes}, {words.time_change(loss)}"
    expect tab.texts(css(".headline > b:last-child")) == ["P{rejoins}"]
    expect finish_of(tab, car).starts_with("P{finishes} ")
    if lap != stop { tab.click("Undo") }
  }
}
