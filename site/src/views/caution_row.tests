import test_tabs { BrowserTab, css, open_tab }
import ../helpers { enter, finish_of, open_race, saved_race, stints_of, stops_of, take_notices }
import ../rules/example
import ../rules/field { Car }
import ../rules/fixtures { example_after, procession, with_caution }
import ../rules/tires { TireSet }

with test_tabs

const button = "Pit under caution"

// The lap of each car's last stop, down the timeline.
fn last_stops(tab: BrowserTab) -> Text {
  Car.all.filter_map(car => stops_of(tab, car).last()).join(" ")
}

test "a press brings in the cars that are due, is saved, and is one step of Undo" {
  set_time_limit(120s)
  planned = with_caution(example_after(24), 25, 27)
  tab = open_race(planned)
  expect finish_of(tab, :okafor) == "P5 +1.6"
  tab.click(button)
  expect take_notices(tab) == ["Lindqvist, Moreau, Reyes and Bianchi were brought in on lap 25."]
  expect last_stops(tab) == "26 25 25 20 25 10 25 10 9 26"
  expect [Car.lindqvist, :moreau, :reyes, :bianchi].map(car => stints_of(tab, car).last())
    == ["S1 19 laps · 9 old", "S2 19 laps", "M2 19 laps", "S1 19 laps"]
  expect [Car.moreau, :lindqvist, :okafor].map(car => finish_of(tab, car))
    == ["P1 wins", "P8 +32.1", "P9 +32.5"]

  pressed = saved_race(tab)
  tab.click(button)
  expect take_notices(tab) == ["Nobody was brought in on lap 25."] and saved_race(tab) == pressed

  tab.click("Undo")
  expect saved_race(tab) == planned and tab.is_disabled("Undo")
  expect finish_of(tab, :okafor) == "P5 +1.6"
  tab.click("Redo")
  tab.reload()
  expect last_stops(tab) == "26 25 25 20 25 10 25 10 9 26"
}

test "teammates who are brought together queue, and their stops outlast the caution" {
  tab = open_race(with_caution(example_after(24), 26, 28))
  tab.click(button)
  expect take_notices(tab) == ["Lindqvist, Moreau and Bianchi were brought in on lap 26."]
  expect last_stops(tab) == "26 26 26 20 28 10 26 10 9 26"
  expect finish_of(tab, :lindqvist) == "P10 +32.2" and finish_of(tab, :okafor) == "P6 +30.6"
  tab.click("Lindqvist's stop on lap 26")
  expect tab.is_visible("Waits 1.4 s until Okafor has left.")

  tab.press_in("Caution on laps 26–28", "right")
  tab.click("Remove the caution")
  expect last_stops(tab) == "26 26 26 20 28 10 26 10 9 26"
}

test "from the grid, a stop that's ten laps off is due, and one that's eleven off isn't" {
  (first, names, stops, finish) = each(
    (15, "Tanaka was", "26 34 31 15 28 10 29 10 9 26", "P4 +27.2"),
    (16, "Okafor, Tanaka and Duarte were", "16 34 31 16 28 10 29 10 9 16", "P6 +23.0"),
  )

  tab = open_race(with_caution(example.scenario(), first, first + 2))
  tab.click(button)
  expect take_notices(tab) == ["{names} brought in on lap {first}."]
  expect last_stops(tab) == stops and finish_of(tab, :okafor) == finish
}

test "once the caution has begun, the cars come in on its next lap" {
  tab = open_race(with_caution(example_after(22), 23, 25))
  tab.click("One more lap run")
  tab.click(button)
  expect take_notices(tab)
    == ["Okafor, Lindqvist, Moreau, Reyes, Bianchi and Duarte were brought in on lap 24."]
  expect last_stops(tab) == "24 24 24 20 24 10 24 10 9 24"
  expect finish_of(tab, :okafor) == "P7 +34.6" and finish_of(tab, :lindqvist) == "P10 +36.0"
}

test "a car that has stopped under this caution already keeps its next stop" {
  tab = open_race(example.scenario().after(:move_stop(:okafor, 26, 18)))

  // The press is what makes the field hand in its entry.
  tab.type("Laps run", "9")
  tab.click(button)
  expect take_notices(tab) == ["Tanaka was brought in on lap 10."]
  expect last_stops(tab) == "18 34 31 10 28 10 29 10 9 26"
}

test "a press that brings nobody in leaves nothing to undo, and needs a lap of caution to come" {
  tab = open_tab("/")
  tab.click(button)
  expect take_notices(tab) == ["Nobody was brought in on lap 9."] and tab.is_disabled("Undo")
  enter(tab, "Laps run", "10")
  expect not tab.is_disabled(button)
  if each(true, false) { tab.click("One more lap run") } else { tab.click("Remove the caution") }
  expect tab.is_disabled(button)
}

test "a due car whose teammate needs its set is left out, and a second notice says so" {
  var scenario = procession(20).after(:caution(Caution { first: 5, last: 7 }))
  scenario.apply(:add_stop(:okafor, 8, :h1))
  scenario.apply(:add_stop(:lindqvist, 12, :m1))
  tab = open_race(scenario)
  tab.click(button)
  expect take_notices(tab) == [
    "Due but left out, since a teammate still needs the set: Lindqvist (M1).",
    "Okafor was brought in on lap 5.",
  ]
  expect last_stops(tab) == "5 12"
}

test "the whole field comes in at once, late in the longest race with the most stops" {
  set_time_limit(120s)
  var scenario = procession(78).after(:caution(Caution { first: 76, last: 76 }))
  for car in Car.all {
    sets = if car.seat == :first { [TireSet.s1, :s2] } else { [TireSet.h1, :h2] }
    for lap in 1..=75 { scenario.apply(:add_stop(car, lap, sets[lap % 2])) }
    scenario.apply(:add_stop(car, 77, sets[0]))
  }

  scenario.apply(:laps_run(75))
  tab = open_race(scenario)
  tab.click(button)
  expect take_notices(tab) == [
    "Okafor, Lindqvist, Moreau, Tanaka, Reyes, Novak, Bianchi, Haddad, Walsh and Duarte were brought in on lap 76.",
  ]
  expect Car.all.all(car => saved_race(tab).stops(car) == List.filled_by(76, at => at + 1))
  tab.click("Undo")
  expect saved_race(tab) == scenario and tab.is_disabled("Undo")
}

test "a new caution is at half distance, or once the race is under way on the next three laps" {
  (laps_run, laps) =
    each((0, "laps 22–24"), (5, "laps 6–8"), (24, "laps 25–27"), (42, "laps 43–44"), (43, "lap 44"))

  tab = open_race(example_after(laps_run))
  tab.click("Remove the caution")
  tab.click("Add a caution")
  expect tab.name_of(css(".band")) == "Caution on {laps}"
}

test "a caution's lap numbers can be read, however narrow it is and wherever it's put" {
  set_time_limit(120s)
  (first, last, numbers) = each((1, 3, "1–3"), (38, 40, "38–40"), (76, 78, "76–78"), (78, 78, "78"))
  tab = open_race(procession(78).after(:caution(Caution { first, last })))
  for width in [1440, 390] {
    tab.resize(width, 800)
    expect tab.texts(css(".band")) == [numbers]
    [lane, start, band, label, end] = tab.bounding_boxes(
      css(".caution-row :is(.lane, .edge, .band, .band span)")
    ) else panic("a part of the row is missing")
    (left, right) = (label.x, label.x + label.width)
    expect lane.x <= left and right <= lane.x + lane.width

    // They're wholly in the band, or else clear of it and its edges.
    expect (band.x <= left and right <= band.x + band.width)
      or right < start.x + 0.5
      or left > end.x + end.width - 0.5
  }
}
