import test_tabs { css, open_tab }
import ./helpers { finish_of, stops_of }

with test_tabs

test "a stop stays selected when Undo brings back an earlier one, and the keys move it" {
  tab = open_tab("/")
  tab.click("Remove the stop on lap 9")
  tab.click("Okafor's stop on lap 26")
  tab.press("ctrl+z")
  expect tab.has_text(css(".headline"), "Okafor stops on lap 26 ")
  tab.press("right")
  expect stops_of(tab, :okafor) == ["9", "27"] and finish_of(tab, :okafor) == "P1 wins"
}

test "a stop stays selected when an earlier one is removed" {
  tab = open_tab("/")
  tab.click("Split laps 27–44")
  expect stops_of(tab, :okafor) == ["9", "26", "35"]
  tab.click("Lap 26")
  tab.click("Remove the stop on lap 9")
  expect tab.has_text(css(".headline"), "Okafor stops on lap 26 ")
  expect finish_of(tab, :okafor) == "P8 +34.3"
}
