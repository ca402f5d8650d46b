// What's shown, what's edited and what's saved have to be the same race.
import json
import test_tabs { BrowserTab, TabStorageArea, css, open_blank_tab, open_tab }
import ./helpers { click_lap, open_race, saved_race, stints_of, stops_of, take_notices }
import ./rules/caution { Caution }
import ./rules/fixtures { procession }

with test_tabs

test "changes can be undone and redone, and are there after a reload" {
  tab = open_race(procession(20))
  expect tab.is_disabled("Undo")
  click_lap(tab, :okafor, 5.0)
  click_lap(tab, :okafor, 12.0)
  tab.click("Undo")
  expect stops_of(tab, :okafor) == ["5"]
  tab.click("Redo")
  expect tab.is_disabled("Redo")
  tab.reload()
  expect stops_of(tab, :okafor) == ["5", "12"]
}

test "another tab's change shows here, and Undo can't erase it" {
  tab = open_race(procession(20))
  click_lap(tab, :okafor, 5.0)
  other = open_tab("/")
  click_lap(other, :okafor, 12.0)
  expect stops_of(tab, :okafor) == ["5", "12"]
  expect tab.is_disabled("Undo")
}

test "a damaged save gives the example race" {
  tab = open_tab("/")
  tab.store(each(TabStorageArea.unsent, :local), "scenario", `{"laps":3}`)
  tab.reload()
  expect stops_of(tab, :okafor) == ["9", "26"]
}

test "starting over brings back the example, and can be undone" {
  tab = open_race(procession(20).after(:add_stop(:okafor, 15, :h1)))
  tab.click("Start over")
  expect stops_of(tab, :okafor) == ["9", "26"]
  tab.click("Undo")
  expect stops_of(tab, :okafor) == ["15"]
}

test "a stop that's past the saved race's flag is turned down while the distance is being slid" {
  tab = open_race(procession(20))
  tab.type("Scrub through the race", "400")
  tab.click("Race setup")
  slider = tab.bounding_box("Race distance")
  tab.point_at("Race distance", slider.width - 1.0, slider.height / 2.0)
  tab.pointer_down()
  tab.press("s")
  expect take_notices(tab) == ["The race has just changed, so that wasn't done."]
  tab.pointer_up()
  expect stints_of(tab, :okafor) == ["M1 78 laps"] and saved_race(tab) == procession(78)
}

test "an interrupted touch puts a slider back" {
  tab = open_race(procession(20))
  tab.click("Race setup")
  slider = tab.bounding_box("Race distance")
  tab.finger_down("Race distance", slider.width * 0.16, slider.height / 2.0)
  tab.finger_move("Race distance", slider.width - 1.0, slider.height / 2.0)
  expect stints_of(tab, :okafor) == ["M1 78 laps"]
  tab.cancel_touch()
  expect stints_of(tab, :okafor) == ["M1 20 laps"] and tab.value("Race distance") == "20"
}

fn race_shown(tab: BrowserTab) -> List<Text> { tab.texts(css(".car, .band, .setting b")) }

test "however a drag ends, the race that's left on the page is the one that's saved" {
  set_time_limit(120s)
  tab = open_race(procession(20)
    .after(:add_stop(:okafor, 5, :h1))
    .after(:caution(Caution { first: 4, last: 7 })))
  tab.click("Race setup")
  before = race_shown(tab)
  target = each(
    "Okafor's stop on lap 5",
    "Caution on laps 4–7",
    "End of the caution",
    "Advantage to pass",
    "Pit lane loss",
    "Tire change",
    "Race distance",
  )

  box = tab.bounding_box(target)
  tab.finger_down(target, box.width / 2.0, box.height / 2.0)
  tab.finger_move(
    css("main"),
    box.x + box.width + 100.0,
    box.y + box.height / 2.0 - tab.bounding_box(css("main")).y,
  )
  expect race_shown(tab) != before
  match each("lifted", "interrupted", "escaped") {
    "interrupted" => tab.cancel_touch()
    "escaped" => {
      tab.press("escape")
      tab.finger_up()
    }
    else => tab.finger_up()
  }

  left = race_shown(tab)
  tab.reload()
  tab.click("Race setup")
  expect left == race_shown(tab)
}

// A page test can't kill its browser, so this checks where the race is kept.
test "an earlier version's race is opened, and its edits are kept where they outlast a crash" {
  tab = open_blank_tab()
  tab.store(:local, "scenario", json.encode(procession(20)))
  tab.visit("/")
  tab.click("Split laps 1–20")
  expect tab.stored(:unsent, "scenario")
    == json.encode(procession(20).after(:add_stop(:okafor, 10, :s1)))
  tab.reload()
  expect stops_of(tab, :okafor) == ["10"]
}

test "edits add up on the page though the browser has no room to save them" {
  tab = open_race(procession(20))
  tab.set_storage_full(true)
  for laps in ["1–20", "11–20", "16–20"] { tab.click("Split laps {laps}") }
  tab.click("Undo")
  expect stops_of(tab, :okafor) == ["10", "15"]
}
