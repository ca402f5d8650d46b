import test_tabs { css, open_tab }
import ../helpers {
  enter, finish_of, open_example_after, open_race, stints_of, stops_of, take_notices,
}
import ../rules/fixtures { procession }
import ../rules/scenario { Scenario }

with test_tabs

fn both_stop() -> Scenario {
  procession(20).after(:add_stop(:okafor, 6, :h1)).after(:add_stop(:lindqvist, 12, :h2))
}

test "a teammate's old set can be chosen, with its wear, and one that's in use can't" {
  tab = open_race(both_stop())
  tab.click("Lindqvist")
  expect tab.texts(css(`[aria-label="Tires for laps 13–20"] option:disabled`))
    == ["M2 · no change", "H1 · on OKA"]
  tab.type("Tires for laps 13–20", "M1 · 6 laps old")
  expect stints_of(tab, :lindqvist) == ["M2 12 laps", "M1 8 laps · 6 old"]
}

test "a rival's stint is split in half and joined again without the timeline" {
  tab = open_race(both_stop())
  tab.click("Reyes")
  tab.click("Split laps 1–20")
  tab.click("Split laps 11–20")
  expect stops_of(tab, :reyes) == ["10", "15"]
  expect tab.has_text(css(".headline"), "Reyes stops on lap 15")
  tab.click("Lap 10")
  expect tab.has_text(css(".headline"), "Reyes stops on lap 10")
  tab.click("Remove the stop on lap 10")
  expect stints_of(tab, :reyes) == ["M1 15 laps", "S2 5 laps"]
}

test "a stint of one lap can't be split" {
  tab = open_race(procession(20).after(:add_stop(:okafor, 2, :h1)))
  tab.click("Split laps 1–2")
  expect stops_of(tab, :okafor) == ["1", "2"]
  expect tab.is_disabled("Split lap 1")
}

test "our second car's tires can be reached with the keyboard alone" {
  tab = open_race(both_stop().after(:add_stop(:duarte, 5, :h1)))
  tab.press_in("Lindqvist", "enter")
  while tab.count(css(".stint-list :focus")) == 0 { tab.press("tab") }
  expect tab.texts(css(".stint-list .car-mark")) == ["Lindqvist"]
  expect tab.is_focused("Tires for laps 1–12")
}

test "a stint that has begun keeps its set, and its menu goes back to that" {
  tab = open_example_after(24)
  tab.type("Tires for laps 10–26", "H1 · new")
  expect take_notices(tab) == ["That stint has begun on M1, so its set can't change."]
  expect tab.value("Tires for laps 10–26") == "m1" and finish_of(tab, :okafor) == "P7 +30.0"
}

test "the next stop can't be removed if a later one needs the set that's on the car" {
  tab = open_tab("/")
  tab.click("Lindqvist")
  tab.type("Tires for laps 35–44", "M1 · 17 laps old")
  enter(tab, "Laps run", "24")
  tab.click("Okafor")
  tab.click("Remove the stop on lap 26")
  expect take_notices(tab)
    == ["M1 is already on the car, and can't stay on, since a later stop needs it."]
  expect stops_of(tab, :okafor) == ["9", "26"]
}

test "a stop can't be removed if either set would then follow itself" {
  tab = open_tab("/")
  tab.click("Tanaka")
  tab.click("Split laps 21–44")
  tab.type("Tires for laps 33–44", "M2 · 20 laps old")
  tab.click("Split laps 33–44")
  tab.type("Tires for laps 39–44", "H2 · 12 laps old")
  tab.click("Remove the stop on lap 32")
  expect take_notices(tab) == ["That would take M2 off and put it straight back on."]
  expect stops_of(tab, :tanaka) == ["20", "32", "38"]
}
