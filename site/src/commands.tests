import test_tabs { css, role }
import ./helpers { open_race, stops_of }
import ./rules/examples { procession }

with test_tabs

test "the keys step through the race, add a stop, and undo it" {
  tab = open_race(procession(20))
  tab.click("Novak")
  for key in [".", ".", ".", ",", "s"] { tab.press(key) }
  expect stops_of(tab, :novak) == ["3"]
  tab.press("ctrl+z")
  expect stops_of(tab, :novak).is_empty()
  tab.press("ctrl+shift+z")
  expect stops_of(tab, :novak) == ["3"]
  tab.press("p")
  expect tab.is_visible("Pause")
}

test "the help and the plan open by their keys, and close by Escape" {
  tab = open_race(procession(20))
  tab.press("?")
  expect tab.has_text(role(:dialog), "Play or pause")
  tab.press("escape")
  tab.press("ctrl+p")
  expect tab.texts(css("dialog h2")) == ["Kestrel race plan"]
  tab.press("escape")
  expect tab.count(role(:dialog)) == 0
}
