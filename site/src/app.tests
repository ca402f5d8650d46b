import test_tabs { BrowserTab, TabStorageArea, css, open_tab }
import ./helpers { click_lap, finish_of, open_race, saved_race, stints_of, stops_of }
import ./rules/examples { Style, procession, random_scenario }
import ./rules/field { Car }

with test_tabs

test "the page opens on a race, with every car's stints" {
  tab = open_tab("/")
  expect tab.count(css(".car")) == 10
  expect stints_of(tab, :lindqvist) == ["S3 9 laps", "M2 25 laps", "S1 10 laps · 9 old"]
}

test "a click splits a stint at the nearest lap, and the stop costs its time" {
  tab = open_race(procession(20))
  expect finish_of(tab, :okafor) == "P1 wins"
  click_lap(tab, :okafor, 7.6)
  expect stints_of(tab, :okafor) == ["M1 8 laps", "S1 12 laps"]
  expect finish_of(tab, :okafor) == "P10 +20.6"
  expect finish_of(tab, :lindqvist) == "P1 wins"
}

test "a stint's bar covers its laps, with the stop at its end" {
  tab = open_race(procession(20).after(:add_stop(:moreau, 5, :h1)))
  lane = tab.bounding_box(css("#row-moreau .lane"))
  bar = tab.bounding_boxes(css("#row-moreau .stint"))[1]
  stop = tab.bounding_box(css("#row-moreau .stop"))
  expect (bar.x - lane.x - lane.width / 4.0).abs() < 1.0
    and (bar.width - lane.width * 0.75).abs() < 1.0
  expect (stop.x + stop.width / 2.0 - bar.x).abs() < 1.0
}

test "clicking twice, or at the very end, still leaves laps in every stint" {
  tab = open_race(procession(20))
  for laps in [7.6, 7.6, 0.1, 19.9] { click_lap(tab, :moreau, laps) }
  expect stops_of(tab, :moreau) == ["1", "8", "19"]
}

test "changes can be undone and redone, and are there after a reload" {
  tab = open_race(procession(20))
  expect tab.is_disabled("Undo")
  click_lap(tab, :okafor, 5.0)
  click_lap(tab, :okafor, 12.0)
  tab.click("Undo")
  expect stops_of(tab, :okafor) == ["5"]
  tab.click("Redo")
  expect tab.is_disabled("Redo")
  tab.reload()
  expect stops_of(tab, :okafor) == ["5", "12"]
}

test "another tab's change shows here, and Undo can't erase it" {
  tab = open_race(procession(20))
  click_lap(tab, :okafor, 5.0)
  other = open_tab("/")
  click_lap(other, :okafor, 12.0)
  expect stops_of(tab, :okafor) == ["5", "12"]
  expect tab.is_disabled("Undo")
}

test "a damaged save gives the example race" {
  tab = open_tab("/")
  tab.store(each(TabStorageArea.unsent, :local), "scenario", `{"laps":3}`)
  tab.reload()
  expect stops_of(tab, :okafor) == ["9", "26"]
}

test "every tab fits a phone, where the circuit has its own slider" {
  tab = open_race(procession(20))
  tab.resize(390, 800)
  tab.click("Split laps 1–20")
  for name in ["Gaps", "Tire sets", "Race setup", "Pit stop"] {
    tab.click(name)
    expect not tab.overflows_horizontally(css("html"))
  }

  tab.type("Move the field", "60")
  expect tab.texts(css(".circuit .lap")) == ["Lap 4 of 20"]
}

test "on a random race, each car's bars cover its laps from the start to the flag" {
  scenario = random_scenario(u32(each(0..2)), each(Style.all))
  tab = open_race(scenario)
  for car in Car.all {
    expect stops_of(tab, car) == scenario.stops(car).map(lap => "{lap}")
    lane = tab.bounding_box(css("#row-{car.name} .lane"))
    spans = tab.bounding_boxes(css("#row-{car.name} .stint")).map(bar => {
      ends = [bar.x, bar.x + bar.width].map(x => (x - lane.x) / lane.width * F64(scenario.laps))
      (ends[0].round(), ends[1].round())
    })

    expect spans == scenario.stints(car).map(stint => (F64(stint.first - 1), F64(stint.last)))
  }
}

test "Tab goes from the top of the page to the bottom without changing what's selected" {
  set_time_limit(120s)
  tab = open_tab("/")
  tab.press_in("Lindqvist's stop on lap 9", "enter")
  tab.click(each("Pit stop", "Gaps", "Tire sets", "Race setup"))
  selected = css(`.selected, [aria-pressed="true"], [aria-selected="true"], .circuit .lap`)
  before = tab.texts(selected)
  expect tab.texts(css("#row-lindqvist .stop.selected")) == ["9"]
  tab.focus("How it works")
  while not tab.is_focused("100×") {
    tab.press("tab")
    expect tab.texts(selected) == before
  }
}

test "whatever has a tooltip can take the focus" {
  tab = open_tab("/")
  tab.click(each("Pit stop", "Gaps", "Tire sets", "Race setup"))
  expect tab.count(css("[data-tip]")) > 0

  // The tips on a set's stints only repeat the timeline.
  expect tab.count(css(`[data-tip]:not(button, [tabindex="0"], .usage span)`)) == 0
}

test "the page survives being used at random" {
  set_time_limit(120s)
  tab = open_tab("/")
  tab.set_frame_rate(2)
  tab.run_random_steps(60)
}
