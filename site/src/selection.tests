import random
import test_tabs { BrowserTab, css, open_tab }
import ./helpers { finish_of, open_race, save_from_another_tab, saved_race, stops_of }
import ./rules/fixtures { procession }
import ./rules/scenario { Scenario }
import ./rules/tires { TireSet }

with test_tabs

test "a stop stays selected when Undo brings back an earlier one, and the keys move it" {
  tab = open_tab("/")
  tab.click("Remove the stop on lap 9")
  tab.click("Okafor's stop on lap 26")
  tab.press("ctrl+z")
  expect tab.has_text(css(".headline"), "Okafor stops on lap 26 ")
  tab.press("right")
  expect stops_of(tab, :okafor) == ["9", "27"] and finish_of(tab, :okafor) == "P1 wins"
}

test "a stop stays selected when an earlier one is removed" {
  tab = open_tab("/")
  tab.click("Split laps 27–44")
  expect stops_of(tab, :okafor) == ["9", "26", "35"]
  tab.click("Lap 26")
  tab.click("Remove the stop on lap 9")
  expect tab.has_text(css(".headline"), "Okafor stops on lap 26 ")
  expect finish_of(tab, :okafor) == "P8 +34.3"
}

// Okafor changes between two sets on these laps.
fn stopping_on(laps: [Int]) -> Scenario {
  var race = procession(20)
  for at, lap in laps {
    race.apply(:add_stop(:okafor, lap, [TireSet.h1, :m1][at % 2]))
  }

  race
}

fn selected_laps(tab: BrowserTab) -> List<Text> { tab.texts(css(".stop.selected, .chip.selected")) }

// Each of these controls belongs to one stop.
fn control(kind: Int, stops: [Int], lap: Int) -> Text {
  last = stops.first_where(stop => stop > lap) else 20
  match kind {
    0 => "Okafor's stop on lap {lap}"
    1 => "Lap {lap}"
    2 => "Remove the stop on lap {lap}"
    3 => "Tires for laps {lap + 1}–{last}"
    else => "Split laps {lap + 1}–{last}"
  }
}

test "whichever other stops come and go, the selection and the focus stay with theirs" {
  set_time_limit(120s)
  kind = each(0..5)
  var rng = random.new(u32(kind))

  // The focus and the selection are on different stops.
  (focused, selected) = each((8, 12), (12, 8))
  tab = open_race(stopping_on([4, 8, 12]))
  tab.press_in("Okafor's stop on lap {selected}", "enter")
  tab.focus(control(kind, [4, 8, 12], focused))
  for _ in 0..8 {
    laps = [2, 4, 6, 8, 10, 12, 14, 16].filter(lap => lap is 8 | 12 or rng.below(2) == 0)
    save_from_another_tab(tab, stopping_on(laps))
    expect selected_laps(tab) == ["{selected}", "Lap {selected}"]
    expect tab.is_focused(control(kind, laps, focused))
  }
}

test "through Undo and Redo of any other stop, the keys go on moving the same one" {
  set_time_limit(120s)
  tab = open_race(stopping_on([3, 9, 15]))
  tab.click(
    each(
      "Split laps 1–3",
      "Split laps 4–9",
      "Split laps 16–20",
      "Remove the stop on lap 3",
      "Remove the stop on lap 15",
    )
  )

  tab.press_in("Okafor's stop on lap 9", "right")
  for (key, lap) in [("ctrl+z", 9), ("ctrl+z", 9), ("ctrl+shift+z", 9), ("ctrl+shift+z", 10)] {
    tab.press(key)
    expect selected_laps(tab) == ["{lap}", "Lap {lap}"]
    expect tab.is_focused("Okafor's stop on lap {lap}")
  }

  before = saved_race(tab)
  tab.press("right")
  expect saved_race(tab) == before.after(:move_stop(:okafor, 10, 11))
}

test "if the selected stop goes, the next one takes over, or else the last, and then stays" {
  (removed, heir) = each((3, 9), (9, 15), (15, 9))
  tab = open_race(stopping_on([3, 9, 15]).after(:change_set(:okafor, 10, :s1)))
  tab.press_in("Okafor's stop on lap {removed}", "delete")
  for _ in 0..2 {
    expect selected_laps(tab) == ["{heir}", "Lap {heir}"]
    expect tab.is_focused("Okafor's stop on lap {heir}") == (heir > removed)
    tab.press("ctrl+z")
  }
}

test "a slide of the distance that comes back leaves the same stop selected" {
  tab = open_race(stopping_on([3, 9, 15]))
  tab.click("Lap 15")
  tab.click("Race setup")
  slider = tab.bounding_box("Race distance")
  tab.point_at("Race distance", 1.0, slider.height / 2.0)
  tab.pointer_down()
  expect selected_laps(tab) == ["9"]
  tab.point_at("Race distance", slider.width - 1.0, slider.height / 2.0)
  tab.pointer_up()
  expect selected_laps(tab) == ["15"]
}

test "another car's selected stop is the one in the same place, or else its last" {
  tab = open_tab("/")
  for (driver, lap) in [("Tanaka", 20), ("Lindqvist", 34), ("Okafor", 26)] {
    tab.click(driver)
    expect selected_laps(tab) == ["{lap}", "Lap {lap}"]
  }
}

test "the focus stays on a car's last stop when Redo's key removes an earlier one" {
  tab = open_tab("/")
  tab.click("Remove the stop on lap 9")
  tab.click("Undo")
  tab.click("Okafor's stop on lap 26")
  for key in ["ctrl+shift+z", "right"] { tab.press(key) }
  expect stops_of(tab, :okafor) == ["27"]
}
