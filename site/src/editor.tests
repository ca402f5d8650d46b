// What's shown, what's edited and what's saved have to be the same race.
import test_tabs
import ./helpers { open_race, saved_race, stints_of }
import ./rules/examples { procession }

with test_tabs

test "a stop that's past the saved race's flag is turned down while the distance is being slid" {
  tab = open_race(procession(20))
  tab.type("Scrub through the race", "400")
  tab.click("Race setup")
  slider = tab.bounding_box("Race distance")
  tab.point_at("Race distance", slider.width - 1.0, slider.height / 2.0)
  tab.pointer_down()
  tab.press("s")
  expect tab.is_visible("The race has just changed, so that wasn't done.")
  tab.pointer_up()
  expect stints_of(tab, :okafor) == ["M1 78 laps"] and saved_race(tab) == procession(78)
}

test "an interrupted touch puts a slider back" {
  tab = open_race(procession(20))
  tab.click("Race setup")
  slider = tab.bounding_box("Race distance")
  tab.finger_down("Race distance", slider.width * 0.16, slider.height / 2.0)
  tab.finger_move("Race distance", slider.width - 1.0, slider.height / 2.0)
  expect stints_of(tab, :okafor) == ["M1 78 laps"]
  tab.cancel_touch()
  expect stints_of(tab, :okafor) == ["M1 20 laps"] and tab.value("Race distance") == "20"
}
