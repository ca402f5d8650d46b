import test_tabs { BrowserTab, css }
import ../helpers { open_race }
import ../rules/fixtures { procession }

with test_tabs

fn rows(tab: BrowserTab) -> List<Text> { tab.texts(css(".order tbody tr")) }

test "the order follows the playhead, through a stop and on to the result" {
  tab = open_race(procession(20).after(:add_stop(:okafor, 5, :h1)))
  tab.type("Scrub through the race", "50")
  expect rows(tab)[..3] == [
    "1 Okafor M1 2 laps old Leader",
    "2 Lindqvist M2 2 laps old +0.4",
    "3 Moreau M1 2 laps old +0.8",
  ]

  tab.type("Scrub through the race", "102")
  expect rows(tab)[9] == "10 Okafor M1 4 laps old In pits"

  tab.type("Scrub through the race", "110")
  expect rows(tab)[9] == "10 Okafor H1 new +20.6"

  tab.type("Scrub through the race", "400")
  expect rows(tab)[0] == "1 Lindqvist M2 20 laps old Winner"
  expect rows(tab)[9] == "10 Okafor H1 15 laps old +20.6"
}

test "at the end of the laps that are run, the order has their gaps and dead heats" {
  var scenario = procession(20).after(:deficit(:okafor, 5000)).after(:add_stop(:okafor, 5, :h1))
  scenario.apply(:laps_run(5))
  for at, car in Car.all {
    scenario.apply(:gap(car, [31_000, 31_000, 30_900, 999_000].get(at) else at * 250))
  }

  expect rows(open_race(scenario))[5..] == [
    "6 Duarte M2 5 laps old +1.3",
    "7 Moreau M1 5 laps old +29.9",
    "8 Lindqvist M2 5 laps old +30.0",
    "9 Okafor H1 new +30.0",
    "10 Tanaka M2 5 laps old +998.0",
  ]
}
