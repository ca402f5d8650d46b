import test_tabs { css }
import ../helpers { click_lap, finish_of, open_race, stints_of, stops_of }
import ../rules/caution { Caution }
import ../rules/fixtures { Style, procession, random_scenario }

with test_tabs

test "a click splits a stint at the nearest lap, and the stop costs its time" {
  tab = open_race(procession(20))
  expect finish_of(tab, :okafor) == "P1 wins"
  click_lap(tab, :okafor, 7.6)
  expect stints_of(tab, :okafor) == ["M1 8 laps", "S1 12 laps"]
  expect finish_of(tab, :okafor) == "P10 +20.6"
  expect finish_of(tab, :lindqvist) == "P1 wins"
}

test "a stint's bar covers its laps, with the stop at its end" {
  tab = open_race(procession(20).after(:add_stop(:moreau, 5, :h1)))
  lane = tab.bounding_box(css("#row-moreau .lane"))
  bar = tab.bounding_boxes(css("#row-moreau .stint"))[1]
  stop = tab.bounding_box(css("#row-moreau .stop"))
  expect (bar.x - lane.x - lane.width / 4.0).abs() < 1.0
    and (bar.width - lane.width * 0.75).abs() < 1.0
  expect (stop.x + stop.width / 2.0 - bar.x).abs() < 1.0
}

test "clicking twice, or at the very end, still leaves laps in every stint" {
  tab = open_race(procession(20))
  for laps in [7.6, 7.6, 0.1, 19.9] { click_lap(tab, :moreau, laps) }
  expect stops_of(tab, :moreau) == ["1", "8", "19"]
}

test "on a random race, each car's bars cover its laps from the start to the flag" {
  scenario = random_scenario(u32(each(0..2)), each(Style.all))
  tab = open_race(scenario)
  for car in Car.all {
    expect stops_of(tab, car) == scenario.stops(car).map(lap => "{lap}")
    lane = tab.bounding_box(css("#row-{car.name} .lane"))
    spans = tab.bounding_boxes(css("#row-{car.name} .stint")).map(bar => {
      ends = [bar.x, bar.x + bar.width].map(x => (x - lane.x) / lane.width * F64(scenario.laps))
      (ends[0].round(), ends[1].round())
    })

    expect spans == scenario.stints(car).map(stint => (F64(stint.first - 1), F64(stint.last)))
  }
}

test "the timeline marks the green laps on which a car is held up" {
  // Walsh is too slow by 0.5 s, and Duarte begins right behind.
  scenario = procession(20).after(:deficit(:walsh, 500))
  tab = open_race(scenario.after(:caution(Caution { first: 5, last: 7 })))
  tab.click("Duarte")
  expect tab.count(css("#row-duarte .held")) == 17 and tab.count(css(".held")) == 17
}

test "no holdup is marked on the laps that are run" {
  scenario = procession(10).after(:deficit(:walsh, 500)).after(:laps_run(4))
  tab = open_race(scenario.after(:gap(:duarte, 6000)).after(:deficit(:walsh, 200)))
  tab.click("Duarte")
  expect tab.count(css(".held")) == 4
}
