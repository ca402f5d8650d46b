import test_tabs { BrowserTab, css, open_tab }
import ../helpers {
  enter, finish_of, open_example_after, save_from_another_tab, saved_race, stints_of,
}
import ../rules/example
import ../rules/fixtures { example_after }

with test_tabs

fn gap_of(tab: BrowserTab, car: Car) -> F64 {
  tab.value("{car.driver}'s gap").to_float() else panic("the field has no number")
}

fn gaps(tab: BrowserTab) -> List<F64> { Car.all.map(car => gap_of(tab, car)) }

fn finishes(tab: BrowserTab) -> List<Text> { tab.texts(css(".finish")) }

test "setting the laps run fills in their gaps, and changes no finish" {
  tab = open_tab("/")
  before = finishes(tab)
  expect tab.value("Laps run") == "0" and tab.count(css(".gap-fields, .run-shade")) == 0
  enter(tab, "Laps run", "24")
  expect gaps(tab) == [1.4, 16.965, 0.0, 20.99, 1.0, 17.365, 8.615, 17.765, 16.565, 16.165]
  expect finishes(tab) == before and finish_of(tab, :reyes) == "P1 wins"
  expect before[..2] == ["P7 +30.0", "P10 +37.4"]
  expect tab.texts(css("button.option:disabled"))
    == ["22 Already run", "23 Already run", "24 Already run"]
  expect tab.texts(css(".advice")) == ["Best is 1 lap later: P1, 27.3 s faster."]
}

test "a typed gap changes the advice" {
  tab = open_example_after(24)
  enter(tab, "Okafor's gap", "4")
  expect tab.texts(css(".option .finishes"))[..4] == ["P7", "P7", "P7", "P3"]
  expect tab.texts(css(".option .rejoins"))[3] == "P9"
  expect tab.name_of(css(".best")) == "Stop on lap 30: rejoins P8, finishes P3, 25.6 s faster"
}

test "stepping back finds the gaps that were kept, and each change is saved and can be undone" {
  set_time_limit(120s)
  tab = open_example_after(24)
  enter(tab, "Okafor's gap", "4")
  before = finishes(tab)
  tab.click("One more lap run")
  expect gap_of(tab, :okafor) == 4.1 and finishes(tab) == before
  tab.reload()
  tab.click("One lap fewer run")
  expect gap_of(tab, :okafor) == 4.0

  if each(true, false) { enter(tab, "Laps run", "0") } else { tab.click("Start over") }
  expect saved_race(tab) == example.scenario() and tab.is_disabled("One lap fewer run")
  expect tab.texts(css(".advice")) == ["Best is 1 lap later: P1, 27.3 s faster."]
  tab.click("Undo")
  expect tab.value("Laps run") == "24" and gap_of(tab, :okafor) == 4.0
}

test "a gap that was just typed belongs to its own lap, though a step is pressed next" {
  tab = open_example_after(24)
  tab.type("Okafor's gap", "4")
  tab.click("One more lap run")
  expect [24, 25].map(lap => saved_race(tab).standing(lap).gap(:okafor)) == [4000, 4100]
}

test "a finished caution can be moved forward or removed, and the past keeps its gaps" {
  set_time_limit(120s)
  tab = open_example_after(24)
  (past, before) = (saved_race(tab).past, finishes(tab))
  tab.focus("Caution on laps 9–11")
  for _ in 9..26 { tab.press("right") }
  expect tab.texts(css(".band")) == ["26–28"] and saved_race(tab).past == past
  expect finish_of(tab, :walsh) == "P1 wins" and finishes(tab)[..2] == ["P5 +1.6", "P10 +8.5"]
  tab.click("Remove the caution")
  expect finishes(tab) == before and saved_race(tab).past == past
}

test "going back past an earlier caution, and forward again, reruns its laps under green" {
  tab = open_example_after(24)
  for button in ["Remove the caution", "Add a caution"] { tab.click(button) }
  expect finish_of(tab, :okafor) == "P5 +1.6"
  for laps in ["8", "24"] { enter(tab, "Laps run", laps) }
  expect tab.value("Okafor's gap") == "4.400" and finish_of(tab, :okafor) == "P2 +0.4"
}

test "teammates who are brought together by a typed gap queue for their box" {
  set_time_limit(120s)
  tab = open_example_after(25)
  enter(tab, "Lindqvist's gap", "2.5")
  tab.focus("Lindqvist's stop on lap 34")
  for _ in 26..34 { tab.press("left") }
  expect tab.is_visible("Waits 1.9 s until Okafor has left.")
  expect tab.texts(css(".rejoin dd"))[0].starts_with("Okafor by 3.0 s")
  expect stints_of(tab, :lindqvist)[2] == "S1 18 laps · 9 old"
  expect finish_of(tab, :lindqvist) == "P8 +30.4"
}

test "typing the leader's gap changes no other field, and the smallest leads" {
  tab = open_example_after(24)
  enter(tab, "Moreau's gap", "3")
  expect gaps(tab) == [1.4, 16.965, 3.0, 20.99, 1.0, 17.365, 8.615, 17.765, 16.565, 16.165]
  expect tab.texts(css(".order tbody tr"))[..3] == [
    "1 Reyes M1 15 laps old Leader",
    "2 Okafor M1 15 laps old +0.4",
    "3 Moreau M1 15 laps old +2.0",
  ]
}

test "a gap in plain seconds is taken, with or without its sign" {
  tab = open_example_after(24)
  enter(tab, "Okafor's gap", "65.2")
  expect finish_of(tab, :okafor) == "P10 +66.9"
  enter(tab, "Okafor's gap", "+1.5")
  expect tab.value("Okafor's gap") == "1.500" and finish_of(tab, :okafor) == "P7 +30.0"
}

test "Tab goes down the cars' gaps, which stay on their rows" {
  set_time_limit(120s)
  tab = open_example_after(24)
  tab.resize(each(390, 1280), 800)
  tab.focus("Okafor's gap")
  for at, car in Car.all {
    expect tab.is_focused("{car.driver}'s gap")
    tab.type("{car.driver}'s gap", "{999 - at * 111}")
    tab.press("tab")
  }

  // They're measured at one moment, since the page may still be settling after the resize.
  boxes = tab.bounding_boxes(css(".gap-fields input, .car"))
  for at in 0..10 {
    (box, row) = (boxes[at], boxes[at + 10])
    expect row.y <= box.y and box.y + box.height <= row.y + row.height
  }

  expect gaps(tab) == List.filled_by(10, at => F64(999 - at * 111))
  expect not tab.overflows_horizontally(css("html"))
}

test "the timeline shades just the laps that are run" {
  tab = open_example_after(11)
  (shade, lane) = (tab.bounding_box(css(".run-shade")), tab.bounding_box(css("#row-okafor .lane")))
  expect (shade.x - lane.x).abs() < 1.0 and (shade.width - lane.width / 4.0).abs() < 1.0
}

test "the playhead goes to the end of the laps that are run, however they change" {
  set_time_limit(120s)
  tab = open_example_after(43)
  playhead = "Scrub through the race"
  expect tab.value(playhead) == "860" and tab.is_disabled("One more lap run")
  enter(tab, "Laps run", "10")
  expect tab.value(playhead) == "200"
  tab.type(playhead, "500")
  enter(tab, "Okafor's gap", "4")
  expect tab.value(playhead) == "500"
  for _ in 0..3 { tab.click("Undo") }
  expect tab.value(playhead) == "0"
  save_from_another_tab(tab, example_after(5))
  expect tab.value(playhead) == "100"
}
