import test_tabs { BrowserTab, css, wait }
import ./helpers { open_race }
import ./rules/caution { Caution }
import ./rules/field { Car }
import ./rules/fixtures { Style, order_after, procession, random_scenario }
import ./rules/simulation
import ./views/track { Point }
import ./views/words

with test_tabs

fn dot(tab: BrowserTab, car: Car) -> Point {
  circle = css("#dot-{car.name} circle")
  [x, y] =
    ["cx", "cy"].filter_map(name => tab.attribute(circle, name)?.to_float()) else panic("no dot")
  Point { x, y }
}

// A car is drawn a little to one side of the middle of the road.
fn is_at(tab: BrowserTab, car: Car, laps: F64) -> Bool {
  dot(tab, car).distance_to(track.point(laps)) < 2.6
}

fn status(tab: BrowserTab) -> Text { tab.texts(css(".circuit header > *")).join(", ") }

test "scrubbing moves the field round the circuit" {
  tab = open_race(procession(20).after(:deficit(:duarte, 5000)))
  tab.type("Scrub through the race", "210")
  expect status(tab) == "Lap 11 of 20, Green"

  // After 840 s, Duarte has been running laps of 85 s for 836.4 s.
  expect is_at(tab, :okafor, 10.5) and is_at(tab, :duarte, 9.84)
  (head, ruler) = (tab.bounding_box(css(".playhead")), tab.bounding_box(css("#ruler")))
  expect (head.x + 1.0 - ruler.x - ruler.width * 10.5 / 20.0).abs() < 1.0
}

test "the safety car is out for just the laps under caution" {
  tab = open_race(procession(20).after(:caution(Caution { first: 2, last: 2 })))
  expect status(tab) == "Lap 1 of 20, Green"
  tab.click("Next lap")
  expect status(tab) == "Lap 2 of 20, Caution" and tab.count(css(".safety-car")) == 1
  tab.click("Next lap")
  expect status(tab) == "Lap 3 of 20, Green" and tab.count(css(".safety-car")) == 0
  tab.click("Previous lap")
  expect status(tab) == "Lap 2 of 20, Caution"
}

test "the circuit shows a stop's rejoin when it's selected, and a car in its box" {
  var scenario = procession(20).after(:add_stop(:okafor, 5, :h1)).after(:add_stop(:reyes, 15, :h1))
  scenario.conditions.stop_time = 6000
  tab = open_race(scenario)
  expect status(tab) == "Lap 6 of 20, Green" and is_at(tab, :okafor, 5.0 + 7.0 / 80.0)

  // The leader begins lap 6 at 400.4 s, and Okafor is in the box from 409 s to 415 s.
  tab.type("Scrub through the race", "103")
  expect dot(tab, :okafor).distance_to(Point { x: 165.0, y: 188.0 }) < 1.5
  tab.click("Reyes's stop on lap 15")
  expect status(tab) == "Lap 16 of 20, Green"
}

test "playing runs to the flag at the chosen speed, and then starts again" {
  tab = open_race(procession(20))
  tab.set_frame_rate(5)
  tab.click("100×")
  tab.click("Play")
  wait(4500ms)
  tab.click("Pause")
  wait(2s)
  expect status(tab) == "Lap 6 of 20, Green"
  tab.click("Play")
  wait(13s)
  expect status(tab) == "Lap 20 of 20, Finish"
  tab.click("Play")
  expect status(tab) == "Lap 1 of 20, Green"
}

test "scrubbing and playing go back no further than the laps that are run" {
  planned =
    procession(20).after(:add_stop(:okafor, 5, :h1)).after(:caution(Caution { first: 2, last: 3 }))
  tab = open_race(planned.after(:laps_run(12)))
  tab.type("Scrub through the race", "400")
  expect status(tab) == "Lap 20 of 20, Finish"
  match each("scrub", "step", "play", "stop", "caution") {
    "scrub" => tab.type("Scrub through the race", "10")
    "step" => for _ in 0..10 { tab.click("Previous lap") }
    "play" => tab.click("Play")
    "stop" => tab.click("Okafor's stop on lap 5")
    else => tab.press_in("Caution on laps 2–3", "right")
  }

  expect status(tab) == "Lap 13 of 20, Green" and tab.value("Scrub through the race") == "240"
}

test "on a random race that's under way, the circuit goes from the gaps that were kept to the flag" {
  set_time_limit(120s)
  scenario = random_scenario(u32(each(0..4)), each(Style.all), stage: :under_way)
  (race, last_run) = (simulation.run(scenario), scenario.laps_run())
  (order, kept) = (order_after(race, last_run), scenario.standing(last_run))
  tab = open_race(scenario)
  flag = if scenario.is_caution(last_run + 1) { "Caution" } else { "Green" }
  expect status(tab) == "Lap {last_run + 1} of {scenario.laps}, {flag}"
  rows = tab.texts(css(".order tbody tr"))
  for at, car in order {
    gap = kept.gap(car) - kept.gap(order[0])
    expect is_at(tab, car, F64(last_run) - F64(gap) / 80_000.0)
    tires =
      "{scenario.set_on(car, last_run + 1).label} {words.age(scenario.tire_age(car, last_run + 1))}"
    expect rows[at]
      == "{at + 1} {car.driver} {tires} {if at == 0 { "Leader" } else { words.signed(gap) }}"
  }

  tab.type("Scrub through the race", "{scenario.laps * 20}")
  result = order_after(race, scenario.laps)
  expect is_at(tab, result[0], F64(scenario.laps))
  expect tab.texts(css(".order .driver")) == result.map(car => "{car.driver}")
}
