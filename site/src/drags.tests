import test_tabs { css, open_tab }
import ./helpers { point_at_lap, stops_of }

with test_tabs

test "the shortcuts and a stop's own keys do nothing while it's dragged" {
  tab = open_tab("/")
  tab.hover("Okafor's stop on lap 26")
  tab.pointer_down()
  point_at_lap(tab, :okafor, 30.0, race_laps: 44)
  for key in ["s", "p", ".", "right", "delete"] { tab.press(key) }
  tab.pointer_up()
  expect stops_of(tab, :okafor) == ["9", "30"] and tab.is_visible("Play")
  expect tab.texts(css(".circuit .lap")) == ["Lap 31 of 44"]
}

test "a shortcut other than Undo's does work while a slider is held" {
  tab = open_tab("/")
  tab.click("Race setup")
  expect tab.texts(css(".circuit .lap")) == ["Lap 27 of 44"]
  slider = tab.bounding_box("Tire change")
  tab.point_at("Tire change", slider.width * 0.12, slider.height / 2.0)
  tab.pointer_down()
  tab.press(".")
  expect tab.texts(css(".circuit .lap")) == ["Lap 28 of 44"]
}
