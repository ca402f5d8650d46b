// Steps and questions that the page tests share.
import json
import test_tabs { BrowserTab, css, open_blank_tab, open_tab }
import ./rules/field { Car }
import ./rules/scenario { Scenario }
import ./rules/split

// Only an open page can reach `:unsent`, so the race is left where earlier versions saved it.
pub fn open_race(scenario: Scenario) -> BrowserTab {
  tab = open_blank_tab()
  tab.store(:local, "scenario", json.encode(scenario))
  tab.visit("/")
  tab
}

pub fn saved_race(tab: BrowserTab) -> Scenario {
  saved = tab.stored(:unsent, "scenario") else tab.stored(:local, "scenario")
  json.decode<Scenario>(saved else panic("nothing is saved"))
}

pub fn save_from_another_tab(tab: BrowserTab, scenario: Scenario) {
  tab.store(:unsent, "scenario", json.encode(scenario))
}

pub fn enter(tab: BrowserTab, label: Str, text: Str) {
  tab.type(label, text)
  tab.press("enter")
}

// The example race on a new page, with Laps run typed in. That's one step of Undo.
pub fn open_example_after(laps: Int) -> BrowserTab {
  tab = open_tab("/")
  enter(tab, "Laps run", "{laps}")
  tab
}

// Reads the notices that are showing, from the newest, and dismisses them, so that none can be
// mistaken for the next.
pub fn take_notices(tab: BrowserTab) -> List<Text> {
  notices = tab.texts(css(".toast")).map(it => it.replace(" ×", ""))
  for _ in notices { tab.fire_event(css(".toast:last-child button"), "click") }
  notices
}

// Moves the pointer to a place on a car's row, measured in laps.
pub fn point_at_lap(tab: BrowserTab, car: Car, laps: F64, race_laps: Int = 20) {
  lane = css("#row-{car.name} .lane")
  tab.point_at(lane, tab.bounding_box(lane).width * laps / F64(race_laps), 10.0)
}

pub fn click_lap(tab: BrowserTab, car: Car, laps: F64) {
  point_at_lap(tab, car, laps)
  tab.pointer_down()
  tab.pointer_up()
}

pub fn stints_of(tab: BrowserTab, car: Car) -> List<Text> {
  tab.texts(css("#row-{car.name} .stint"))
}

pub fn stops_of(tab: BrowserTab, car: Car) -> List<Text> { tab.texts(css("#row-{car.name} .stop")) }

pub fn finish_of(tab: BrowserTab, car: Car) -> Text {
  tab.texts(css("#row-{car.name} .finish")).join("")
}

// Every split that's on offer, apart from those so near a stop that its handle is under the
// pointer.
pub fn open_splits(planned: Scenario) -> List<(Car, Int)> {
  Car.all.flat_map(car => {
    List.filled_by(planned.laps, lap => (car, lap)).filter(((_, lap)) => {
      split.at(planned, car, lap) is not none
        and planned.stops(car).all(it => (it - lap).abs() * 40 > planned.laps)
    })
  })
}
