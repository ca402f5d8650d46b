import test_tabs { css, open_tab, role }
import ./helpers { enter, finish_of, open_race, point_at_lap, saved_race, stops_of }
import ./rules/examples { procession }

with test_tabs

test "the keys step through the race, add a stop, and undo it" {
  tab = open_race(procession(20))
  tab.click("Novak")
  for key in [".", ".", ".", ",", "s"] { tab.press(key) }
  expect stops_of(tab, :novak) == ["3"]
  tab.press("ctrl+z")
  expect stops_of(tab, :novak).is_empty()
  tab.press("ctrl+shift+z")
  expect stops_of(tab, :novak) == ["3"]
  tab.press("p")
  expect tab.is_visible("Pause")
}

test "the help and the plan open by their keys, and close by Escape" {
  tab = open_race(procession(20))
  tab.press("?")
  expect tab.has_text(role(:dialog), "Play or pause")
  tab.press("escape")
  tab.press("ctrl+p")
  expect tab.texts(css("dialog h2")) == ["Kestrel race plan"]
  tab.press("escape")
  expect tab.count(role(:dialog)) == 0
}

test "Undo's keys go back through a typed gap and a press, and the laps stay run" {
  set_time_limit(120s)
  tab = open_tab("/")
  enter(tab, "Laps run", "24")
  for button in ["Remove the caution", "Add a caution", "Pit under caution"] { tab.click(button) }
  enter(tab, "Okafor's gap", "12.5")
  tab.press("ctrl+z")
  expect tab.value("Okafor's gap") == "1.400"
  tab.press("ctrl+z")
  expect finish_of(tab, :okafor) == "P5 +1.6" and stops_of(tab, :lindqvist) == ["9", "34"]
  tab.press("ctrl+shift+z")
  expect finish_of(tab, :okafor) == "P9 +32.5"
  tab.click(css("h1"))
  tab.reload()
  expect tab.value("Laps run") == "24"
}

test "Ctrl+Z undoes a move from a gap's field, and does nothing during a drag" {
  set_time_limit(120s)
  tab = open_tab("/")
  enter(tab, "Laps run", "24")
  tab.press_in("Okafor's stop on lap 26", "right")
  tab.click("Okafor's gap")
  tab.press("ctrl+z")
  tab.click(css("h1"))
  expect stops_of(tab, :okafor) == ["9", "26"] and saved_race(tab).laps_run() == 24

  tab.hover("Okafor's stop on lap 26")
  tab.pointer_down()
  point_at_lap(tab, :okafor, 30.0, race_laps: 44)
  tab.press("ctrl+z")
  tab.pointer_up()
  tab.click(css("h1"))
  expect stops_of(tab, :okafor) == ["9", "30"] and saved_race(tab).laps_run() == 24
}
