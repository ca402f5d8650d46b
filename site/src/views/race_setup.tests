import test_tabs { css }
import ../helpers { finish_of, open_race, stints_of, take_notices }
import ../rules/fixtures { procession }

with test_tabs

test "the chosen advantage decides whether a faster car gets by" {
  tab = open_race(procession(20))
  tab.click("Race setup")
  tab.type("Walsh's pace", "0.7")
  tab.press("enter")
  expect finish_of(tab, :duarte) == "P10 +17.6"
  tab.type("Advantage to pass", "700")
  expect finish_of(tab, :duarte) == "P9 +3.6" and finish_of(tab, :walsh) == "P10 +17.2"
}

test "the lane and the tire change make up the cost of a stop" {
  tab = open_race(procession(20).after(:add_stop(:duarte, 5, :h1)))
  tab.click("Race setup")
  tab.type("Pit lane loss", "25000")
  tab.type("Tire change", "4500")
  expect tab.texts(css(".setting b")) == ["0.8 s", "25.0 s", "4.5 s", "20 laps"]
  expect finish_of(tab, :duarte) == "P10 +33.1"
}

test "stints follow the race's distance, and a slide that comes back loses no stop" {
  tab = open_race(procession(20).after(:add_stop(:okafor, 15, :h1)))
  tab.click("Race setup")
  slider = tab.bounding_box("Race distance")
  tab.point_at("Race distance", 1.0, slider.height / 2.0)
  tab.pointer_down()
  expect stints_of(tab, :okafor) == ["M1 10 laps"]
  tab.point_at("Race distance", slider.width - 1.0, slider.height / 2.0)
  tab.pointer_up()
  expect stints_of(tab, :okafor) == ["M1 15 laps", "H1 63 laps"]
  tab.click("Undo")
  expect stints_of(tab, :okafor) == ["M1 15 laps", "H1 5 laps"] and tab.is_disabled("Undo")
}

test "a car that's moved up the grid starts from there" {
  tab = open_race(procession(20))
  tab.click("Race setup")
  tab.drag(css(".slot b", text: "Moreau"), css(".slot b", text: "Okafor"))
  expect finish_of(tab, :moreau) == "P1 wins" and finish_of(tab, :lindqvist) == "P3 +0.8"
}

test "a race can't be shortened to the laps that are run, nor its grid reordered" {
  tab = open_race(procession(44).after(:laps_run(24)))
  tab.click("Race setup")
  tab.point_at("Race distance", 1.0, tab.bounding_box("Race distance").height / 2.0)
  tab.pointer_down()
  tab.pointer_up()
  expect take_notices(tab) == ["The race has to be longer than the 24 laps that have been run."]
  tab.type("Race distance", "24")
  expect take_notices(tab) == ["The race has to be longer than the 24 laps that have been run."]
  expect tab.value("Race distance") == "44"
  tab.drag(css(".slot b", text: "Moreau"), css(".slot b", text: "Okafor"))
  expect take_notices(tab) == ["The race has started, so the grid can't change."]
  expect tab.is_disabled("Undo")
  tab.type("Race distance", "25")
  expect stints_of(tab, :okafor) == ["M1 25 laps"]
}
