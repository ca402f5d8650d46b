import test_tabs { BrowserTab, css }
import ./helpers {
  finish_of, open_race, point_at_lap, save_from_another_tab, stints_of, stops_of, take_notices,
}
import ./rules/caution { Caution }
import ./rules/fixtures { procession }
import ./rules/scenario { Scenario }

with test_tabs

fn one_stop() -> Scenario { procession(20).after(:add_stop(:okafor, 5, :h1)) }

// Presses on the middle of a target, and pulls it by a number of laps without letting go.
fn pull(tab: BrowserTab, target: Str, laps: F64) {
  (box, lane) = (tab.bounding_box(target), tab.bounding_box(css("#ruler")))
  tab.hover(target)
  tab.pointer_down()
  point_at_lap(tab, :duarte, (box.x + box.width / 2.0 - lane.x) * 20.0 / lane.width + laps)
}

test "a stop follows the pointer, and the whole drag is one step to undo" {
  tab = open_race(one_stop())
  pull(tab, "Okafor's stop on lap 5", 3.2)
  expect stints_of(tab, :okafor) == ["M1 8 laps", "H1 12 laps"]
  point_at_lap(tab, :okafor, 11.8)
  tab.pointer_up()
  expect stops_of(tab, :okafor) == ["12"] and stops_of(tab, :duarte).is_empty()
  tab.click("Undo")
  expect stops_of(tab, :okafor) == ["5"] and tab.is_disabled("Undo")
}

test "Escape puts a dragged stop back" {
  tab = open_race(one_stop())
  pull(tab, "Okafor's stop on lap 5", 3.0)
  tab.press("escape")
  tab.pointer_up()
  expect stops_of(tab, :okafor) == ["5"] and tab.is_disabled("Undo")
}

test "an interrupted touch puts it back too" {
  tab = open_race(one_stop())
  tab.finger_down("Okafor's stop on lap 5", 10.0, 10.0)
  tab.finger_move(css("#row-okafor .lane"), tab.bounding_box(css("#ruler")).width / 2.0, 10.0)
  expect stops_of(tab, :okafor) == ["10"]
  tab.cancel_touch()
  expect stops_of(tab, :okafor) == ["5"]
}

test "a drag ends harmlessly if another tab takes its stop away" {
  tab = open_race(one_stop())
  pull(tab, "Okafor's stop on lap 5", 3.0)
  save_from_another_tab(tab, procession(20))
  point_at_lap(tab, :okafor, 11.0)
  tab.pointer_up()
  expect stints_of(tab, :okafor) == ["M1 20 laps"]
}

test "a stop is held back by the teammate's need for its set, and the page says so" {
  tab = open_race(one_stop().after(:add_stop(:lindqvist, 10, :m1)))
  pull(tab, "Okafor's stop on lap 5", 10.0)
  tab.pointer_up()
  expect stops_of(tab, :okafor) == ["9"]
  expect take_notices(tab)
    == ["M1 is on the team's other car on lap 11, and needs a lap in the garage between cars."]
  expect stints_of(tab, :lindqvist) == ["M2 10 laps", "M1 10 laps · 9 old"]
}

test "the keys move and remove a stop" {
  tab = open_race(one_stop())
  tab.press_in("Okafor's stop on lap 5", "right")
  for key in ["right", "right", "left"] { tab.press(key) }
  expect stops_of(tab, :okafor) == ["7"]
  tab.press("delete")
  expect stints_of(tab, :okafor) == ["M1 20 laps"]
}

test "a stop that's dragged or moved by a key becomes the one in the preview" {
  tab = open_race(one_stop().after(:add_stop(:reyes, 4, :h1)).after(:add_stop(:reyes, 12, :h2)))
  if each(true, false) {
    pull(tab, "Reyes's stop on lap 4", -1.0)
  } else {
    tab.press_in("Reyes's stop on lap 4", "left")
  }

  expect tab.has_text(css(".headline"), "Reyes stops on lap 3 ")
}

test "a caution dragged past a stop bunches up the car that made it" {
  tab = open_race(one_stop().after(:caution(Caution { first: 1, last: 2 })))
  expect finish_of(tab, :okafor) == "P10 +20.6"
  pull(tab, "Caution on laps 1–2", 9.0)
  tab.pointer_up()
  expect tab.texts(css(".band")) == ["10–11"]
  expect tab.texts(css(".circuit header > *")) == ["Lap 11 of 20", "Caution"]
  expect finish_of(tab, :okafor) == "P10 +3.6"
}

test "a caution can be added, stretched and removed" {
  tab = open_race(procession(20))
  tab.click("Add a caution")
  expect tab.texts(css(".band")) == ["10–12"]
  pull(tab, "End of the caution", 2.0)
  tab.pointer_up()
  tab.press_in("Start of the caution", "left")
  expect tab.texts(css(".band")) == ["9–14"]
  (band, lane) = (tab.bounding_box(css(".band")), tab.bounding_box(css("#ruler")))
  expect (band.x - lane.x - lane.width * 0.4).abs() < 1.0
    and (band.width - lane.width * 0.3).abs() < 1.0
  tab.click("Remove the caution")
  expect tab.is_visible("Green flag from start to finish")
  tab.click("Undo")
  tab.press_in("Caution on laps 9–14", "delete")
  expect tab.is_visible("Green flag from start to finish")
}
