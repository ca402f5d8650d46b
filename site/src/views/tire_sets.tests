import test_tabs { css }
import ../helpers { enter, finish_of, open_race, saved_race, stints_of }
import ../rules/field { Team }
import ../rules/fixtures { procession }

with test_tabs

test "a set's pace, wear and age each slow the car that has it" {
  tab = open_race(procession(20))
  tab.click("Tire sets")
  tab.click("Marlin")
  enter(tab, "M2's pace", "0.5")
  expect finish_of(tab, :duarte) == "P10 +13.6"

  // The set begins its 20 laps at the ages 0 to 19, which add up to 190.
  enter(tab, "M2's wear", "0.1")
  expect finish_of(tab, :duarte) == "P10 +32.6"
  enter(tab, "M2's age", "4")
  expect finish_of(tab, :duarte) == "P10 +40.6"
  expect stints_of(tab, :duarte) == ["M2 20 laps · 4 old"]

  tab.click("Kestrel")
  expect tab.value("M2's age") == "0"
}

test "the table shows who has each set, and how old it ends up" {
  tab = open_race(
    procession(20).after(:add_stop(:okafor, 6, :h1)).after(:add_stop(:lindqvist, 12, :m1))
  )
  tab.click("Tire sets")
  expect tab.texts(css("#usage-m1 span")) == ["OKA 1–6", "LIN 13–20"]
  (lane, bar) = (tab.bounding_box(css("#usage-m1")), tab.bounding_boxes(css("#usage-m1 span"))[1])
  expect (bar.x - lane.x - lane.width * 0.6).abs() < 1.0
    and (bar.width - lane.width * 0.4).abs() < 1.0
  expect tab.texts(css(".sets .age"))
    == ["0 laps", "0 laps", "0 laps", "14 laps", "12 laps", "0 laps", "14 laps", "0 laps"]
}

test "an entry that's still in its field is kept when a rival's stop is pressed" {
  tab = open_race(procession(20).after(:add_stop(:reyes, 9, :h1)))
  tab.click("Tire sets")
  tab.type("M1's pace", "0.7")
  tab.click("Reyes's stop on lap 9")
  expect tab.has_text(css(".teams"), "Reyes and Novak share these")
  expect saved_race(tab).rubber(:kestrel, :m1).pace == 700
}

test "an entry is kept for its own team, whatever is pressed or dragged next" {
  set_time_limit(120s)
  tab = open_race(procession(20).after(:add_stop(:reyes, 4, :h1)))
  tab.click("Tire sets")
  tab.type("M1's pace", "0.7")
  (stop, lane) = ("Reyes's stop on lap 4", css("#row-reyes .lane"))
  match each("click", "tap", "drag", "swipe") {
    "click" => tab.click(each(stop, lane, "Reyes", "Vantage", "Gaps", "Print plan"))
    "tap" => tab.tap(each(stop, lane, "Reyes", "Vantage", "Gaps", "Print plan"))
    "drag" => tab.drag(stop, lane)
    else => {
      tab.finger_down(stop, 10.0, 10.0)
      tab.finger_move(lane, tab.bounding_box(lane).width / 2.0, 10.0)
      tab.finger_up()
    }
  }

  expect [Team.kestrel, :vantage].map(team => saved_race(tab).rubber(team, :m1).pace) == [700, 0]
}
