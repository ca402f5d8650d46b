import test_tabs { BrowserTab, css }
import ../helpers { open_race, open_splits, point_at_lap }
import ../rules/caution { Caution }
import ../rules/example
import ../rules/fixtures { Stage, Style, order_after, procession, random_scenario, time_after }
import ../rules/simulation
import ../rules/split

with test_tabs

test "a trace drops at a stop, and climbs back under caution" {
  scenario = procession(10).after(:add_stop(:duarte, 2, :h1))
  tab = open_race(scenario.after(:caution(Caution { first: 5, last: 6 })))
  tab.click("Gaps")
  expect tab.attribute(css("#trace-duarte"), "points")
    == "0,3.6 1,3.6 2,24.6 3,24.6 4,24.6 5,6.6 6,3.6 7,3.6 8,3.6 9,3.6 10,3.6"
  expect tab.attribute(css(".plot svg"), "viewBox") == "0 0 10 40"
  expect tab.texts(css(".scale span")) == ["Leader", "+10 s", "+20 s", "+30 s", "+40 s"]
}

test "a car's name is at the end of its trace" {
  // Duarte ends 33.6 s behind, on a scale of 40 s.
  tab = open_race(procession(10).after(:deficit(:duarte, 3000)))
  tab.click("Gaps")
  (plot, name) = (tab.bounding_box(css(".plot")), tab.bounding_box(css(".names li", text: "DUA")))
  expect (name.y + name.height / 2.0 - plot.y - plot.height * 0.84).abs() < 1.5
}

test "the split under the pointer is traced beside the plan" {
  tab = open_race(procession(20))
  tab.click("Gaps")
  point_at_lap(tab, :moreau, 19.0)
  expect tab.attribute(css(".if-split"), "points")?.ends_with("18,0.8 19,21.8 20,21.8") == true
  expect tab.attribute(css("#trace-moreau"), "points")?.ends_with("19,0.8 20,0.8") == true
}

test "the laps that are run have their kept gaps" {
  scenario = procession(10).after(:deficit(:walsh, 500)).after(:laps_run(4))
  tab = open_race(scenario.after(:gap(:duarte, 6000)).after(:deficit(:walsh, 200)))
  tab.click("Gaps")
  expect tab.attribute(css("#trace-duarte"), "points")
    == "0,3.6 1,4.1 2,4.6 3,5.1 4,6.0 5,6.0 6,6.0 7,6.2 8,6.4 9,6.6 10,6.8"
}

// A line's gap after each lap, in seconds.
fn line(tab: BrowserTab, selector: Str) -> List<F64> {
  points = tab.attribute(css(selector), "points") else panic("the line has no points")
  points.words().list().filter_map(point => point.cut(',').1?.to_float())
}

fn names(tab: BrowserTab) -> List<Text> { tab.texts(css(".names li")) }

test "a previewed split fits the chart, among the lines and names of the race that it gives" {
  tab = open_race(example.scenario().after(:caution(Caution { first: 20, last: 22 })))
  tab.click("Gaps")
  point_at_lap(tab, :haddad, 17.0, race_laps: 44)
  expect line(tab, ".if-split")[17] == 53.3 and line(tab, ".if-split")[44] == 7.3
  expect tab.attribute(css(".plot svg"), "viewBox") == "0 0 44 60"
  expect line(tab, "#trace-okafor")[44] == 7.7
  expect names(tab)[..5] == ["NOV", "TAN", "WAL", "HAD", "OKA"]

  tab.hover(css("h1"))
  expect tab.texts(css(".scale span")).last() == "+40 s"
  expect line(tab, "#trace-okafor")[44] == 0.8 and names(tab)[2] == "OKA"
}

// Whether a line has a car's gap after every lap of a race, to the nearest tenth.
fn traces(gaps: [F64], race: Race, car: Car) -> Bool {
  gaps.size == race.laps() + 1 and List.filled_by(race.laps(), at => at + 1).all(lap => {
    gap = time_after(race, car, lap) - time_after(race, order_after(race, lap)[0], lap)
    (gaps[lap] * 1000.0 - F64(gap)).abs() < 50.5
  })
}

fn depth(tab: BrowserTab) -> F64 {
  tab.attribute(css(".plot svg"), "viewBox")?.cut_last(' ').1?.to_float() else panic("no scale")
}

test "on a random race, the chart previews the race with the split, and has room for every line" {
  set_time_limit(120s)
  planned = random_scenario(u32(each(0..2)), each(Style.all), stage: each(Stage.all))
  tab = open_race(planned)
  tab.click("Gaps")
  (splits, present, present_depth) = (open_splits(planned), simulation.run(planned), depth(tab))
  for at in 0..min(splits.size, 3) {
    (car, lap) = splits[at * 101 % splits.size]
    result = simulation.run(planned.after(split.at(planned, car, lap) else panic("it's on offer")))
    point_at_lap(tab, car, F64(lap), race_laps: planned.laps)
    (dotted, scale) = (line(tab, ".if-split"), depth(tab))
    expect traces(dotted, result, car) and dotted.all(gap => gap <= scale)
    for other in Car.all {
      gaps = line(tab, "#trace-{other.name}")
      expect traces(gaps, if other == car { present } else { result }, other)
      expect gaps.all(gap => gap <= scale)
    }

    expect names(tab) == order_after(result, planned.laps).map(it => "{it.code}")
    expect scale >= present_depth
  }
}
