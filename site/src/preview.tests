import test_tabs { BrowserTab, css, open_tab, role, wait }
import ./helpers {
  click_lap, enter, finish_of, open_example_after, open_race, open_splits, point_at_lap, saved_race,
  stops_of, take_notices,
}
import ./rules/fixtures { Stage, Style, place_after, procession, random_scenario }
import ./rules/scenario { Scenario }
import ./rules/tires { TireSet }

with test_tabs

// Walsh loses 0.5 s a lap, and Duarte 2 s.
fn slow_tail() -> Scenario {
  procession(20).after(:deficit(:walsh, 500)).after(:deficit(:duarte, 2000))
}

test "pointing at a stint previews the split, without making it" {
  tab = open_race(slow_tail())
  point_at_lap(tab, :okafor, 10.2)
  expect tab.texts(css(".cut")) == ["Pit on lap 10: rejoins P9, finishes P9"]
  expect tab.texts(css(".headline")) == ["Okafor stops on lap 10 from P1 for S1 and rejoins P9"]
  expect tab.texts(css(".rejoin dd")) == [
    "Walsh by 12.8 s, on M1 · 0.50 s slower · can't be passed",
    "Duarte by 2.6 s, on M2 · 2.00 s slower · can't pass",
    "Never held up.",
  ]
  expect tab.texts(css(".rejoin span.bad")) == ["can't be passed"]
  expect stops_of(tab, :okafor).is_empty()

  tab.hover(css("h1"))
  expect tab.count(css(".cut")) == 0
  expect tab.is_visible("Okafor runs to the flag without a stop. Point at the stint to try one.")
}

test "the road has each nearby car, as far from the exit as its gap" {
  // Okafor is out at 661 s. Duarte went by at 659.6 s, and Walsh at 647.2 s.
  tab = open_race(slow_tail().after(:add_stop(:okafor, 8, :s1)))
  expect tab.texts(css(".road li")) == ["DUA"]
  expect tab.name_of(css(".road li")) == "Duarte: 1.4 s ahead, on M2, 8 laps old"
  (road, car) = (tab.bounding_box(css(".road")), tab.bounding_box(css(".road li")))
  expect ((car.x + car.width / 2.0 - road.x) / road.width - (0.5 + 0.47 * 1.4 / 5.0)).abs() < 0.005
}

test "a lapped car is on the road, but isn't the one that's given as ahead" {
  tab = open_example_after(24)
  enter(tab, "Walsh's gap", "102")
  tab.click("Okafor's stop on lap 26")
  expect tab.texts(css(".headline > b:last-child")) == ["P8"]
  expect tab.texts(css(".road li")) == ["NOV", "HAD", "TAN", "WAL"]
  expect tab.name_of(css(".road li:last-child"))
    == "Walsh: 1.2 s ahead, 1 lap down, on H1, 16 laps old"
  expect tab.texts(css(".rejoin dd"))[0].starts_with("Tanaka by 1.7 s,")
}

test "the preview tells of a better lap that's earlier, a car that can be passed, and a clear road" {
  tab = open_tab("/")
  tab.click("Moreau's stop on lap 31")
  expect tab.texts(css(".advice")) == ["Best is 3 laps earlier: P1, 7.0 s faster."]
  tab.click("Reyes's stop on lap 28")
  expect tab.texts(css(".rejoin dd"))[0]
    == "Lindqvist by 0.4 s, on M2 · 1.38 s slower · can be passed"
  tab.click("Lindqvist's stop on lap 34")
  expect tab.texts(css(".road .clear")) == ["Clear road"]
}

test "the keyboard can bring up a nearby car's gap and tires" {
  tab = open_race(slow_tail().after(:add_stop(:okafor, 8, :s1)))
  tab.press_in("Split laps 9–20", "tab")
  wait(1s)
  expect tab.texts(role(:tooltip)) == ["Duarte: 1.4 s ahead, on M2, 8 laps old"]
}

test "the preview tells of a car that's too hard to pass" {
  var narrow_circuit = slow_tail().after(:add_stop(:okafor, 8, :s1))
  narrow_circuit.conditions.passing_margin = 2100
  expect open_race(narrow_circuit).texts(css(".rejoin dd")) == [
    "Duarte by 1.4 s, on M2 · 2.00 s slower · can't be passed",
    "Nobody. It's last.",
    "Held up for 12 laps, losing 23.0 s, behind Duarte.",
  ]
}

test "of two cars that hold it up, the preview names the one that costs more" {
  // Duarte costs 3 s before stopping on lap 10, and then Walsh costs 9.6 s from lap 14.
  var narrow_circuit = slow_tail().after(:deficit(:walsh, 1500)).after(:add_stop(:okafor, 8, :s1))
  narrow_circuit.conditions.passing_margin = 3000
  tab = open_race(narrow_circuit.after(:add_stop(:duarte, 10, :s1)))
  expect tab.is_visible("Held up for 9 laps, losing 12.6 s, mostly behind Walsh.")
}

test "only the second of two teammates who stop together waits" {
  tab = open_race(
    procession(20).after(:add_stop(:okafor, 5, :h1)).after(:add_stop(:lindqvist, 5, :h2))
  )
  expect not tab.has_text(css(".rejoin"), "Waits")
  tab.click("Lindqvist's stop on lap 5")
  expect tab.texts(css(".headline")) == ["Lindqvist stops on lap 5 from P2 for H2 and rejoins P10"]
  expect tab.is_visible("Waits 2.6 s until Okafor has left.")
  expect tab.texts(css(".rejoin dd"))[0] == "Okafor by 3.0 s, on H1 · same pace · can't be passed"
}

test "a new stop answers the keys, and stays in the preview though the pointer hasn't moved" {
  tab = open_race(procession(20))
  click_lap(tab, :okafor, 7.6)
  tab.press("right")
  expect stops_of(tab, :okafor) == ["9"]
  expect tab.has_text(css(".headline"), "stops on lap 9") and tab.count(css(".cut")) == 0
}

test "a click at the very edge of a lap makes the stop that was previewed" {
  tab = open_race(procession(20))
  tab.resize(1281, 800, pixel_ratio: 2.0)
  point_at_lap(tab, :okafor, 3.505)
  expect tab.has_text(css(".cut"), "Pit on lap 4:")
  tab.pointer_down()
  tab.pointer_up()
  expect stops_of(tab, :okafor) == ["4"]
}

test "wherever the pointer is, a click makes the stop that's previewed there" {
  set_time_limit(120s)
  laps = each(10, 44, 78)
  tab = open_race(procession(laps))
  tab.resize(1281, 800, pixel_ratio: 2.0)
  lane = css("#row-moreau .lane")
  width = tab.bounding_box(lane).width

  // These are every quarter of a pixel, on both sides of the edge between two laps.
  for quarter in -5..=5 {
    tab.point_at(lane, width * 6.5 / F64(laps) + F64(quarter) / 4.0, 10.0)
    previewed = tab.texts(css(".headline"))
    tab.pointer_down()
    tab.pointer_up()
    expect stops_of(tab, :moreau).size == 1 and tab.texts(css(".headline")) == previewed
    tab.click("Undo")
  }
}

test "a tap splits where the finger is, though the mouse is resting on another lap" {
  tab = open_race(procession(20))
  lane = css("#row-moreau .lane")
  point_at_lap(tab, :moreau, 4.0)
  tab.finger_down(lane, tab.bounding_box(lane).width * 0.75, 10.0)
  tab.finger_up()
  expect stops_of(tab, :moreau) == ["15"]
}

test "a split that no set is free for isn't previewed, and a click says why" {
  var crowded = procession(20)
  for at, set in [TireSet.s1, :s2, :s3, :m3, :h1, :h2] {
    crowded.apply(:add_stop(:lindqvist, 10 + at, set))
  }

  tab = open_race(crowded)
  point_at_lap(tab, :okafor, 5.0)
  expect tab.count(css(".cut")) == 0
  click_lap(tab, :okafor, 5.0)
  expect take_notices(tab) == ["No tire set is free for Okafor after lap 5."]
  expect stops_of(tab, :okafor).is_empty()
}

test "no split is previewed on a lap that's been run, and a click says why" {
  tab = open_race(procession(20).after(:laps_run(8)))
  point_at_lap(tab, :okafor, 9.0)
  expect tab.texts(css(".cut")) == ["Pit on lap 9: rejoins P10, finishes P10"]
  point_at_lap(tab, :okafor, 8.0)
  expect tab.count(css(".cut")) == 0
  click_lap(tab, :okafor, 8.0)
  expect take_notices(tab) == ["Lap 8 has been run, so its stops can't change."]
  expect stops_of(tab, :okafor).is_empty()

  tab.click("Split laps 9–20")
  expect stops_of(tab, :okafor) == ["14"]
}

test "a stop that's been made says so, with no preview or comparison" {
  planned = procession(20).after(:add_stop(:okafor, 8, :h1)).after(:add_stop(:okafor, 9, :h2))
  tab = open_race(planned.after(:laps_run(8)))
  expect tab.count(css(".rejoin, .options")) == 2
  tab.click("Okafor's stop on lap 8")
  expect tab.is_visible("Okafor's stop on lap 8 has been made.")
  expect tab.count(css(".rejoin, .options")) == 0
}

fn all_of_the_preview(tab: BrowserTab) -> List<Text> {
  tab.texts(css(".headline, .rejoin dd, .road li, .advice, button.option"))
}

test "on a random race, the previewed split is what happens once it's clicked" {
  set_time_limit(120s)
  seed = each(0..8)
  planned = random_scenario(u32(seed), each(Style.all), stage: each(Stage.all))
  splits = open_splits(planned)
  tab = open_race(planned)

  // With one lap left to run, it's too late for any stop.
  if planned.laps_run() == planned.laps - 1 {
    point_at_lap(tab, :okafor, F64(planned.laps) - 0.2, race_laps: planned.laps)
    expect splits.is_empty() and tab.count(css(".cut, .rejoin")) == 0
    return
  }

  (car, lap) = splits[seed * 37 % splits.size]
  point_at_lap(tab, car, F64(lap), race_laps: planned.laps)
  (promise, previewed) = (tab.texts(css(".cut")), all_of_the_preview(tab))
  expect saved_race(tab) == planned

  tab.pointer_down()
  tab.pointer_up()
  tab.hover(css("h1"))
  made = saved_race(tab)
  set = made.set_on(car, lap + 1)
  expect made == planned.after(:add_stop(car, lap, set))
  expect all_of_the_preview(tab) == previewed

  result = simulation.run(made)
  (rejoins, finishes) = (place_after(result, car, lap), place_after(result, car, made.laps))
  expect promise == ["Pit on lap {lap}: rejoins P{rejoins}, finishes P{finishes}"]
  expect previewed[0].starts_with("{car.driver} stops on lap {lap} from")
  expect previewed[0].ends_with("for {set.label} and rejoins P{rejoins}")
  expect finish_of(tab, car).starts_with("P{finishes} ")
}
