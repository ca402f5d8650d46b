import test_tabs { BrowserTab, css, open_tab }
import ./helpers { finish_of, open_race, save_from_another_tab, saved_race, stops_of }
import ./rules/example
import ./rules/fixtures { procession }
import ./rules/scenario { Scenario }

with test_tabs

test "a double click takes one nearby lap, removes one stop, splits once or removes the caution" {
  set_time_limit(120s)
  (button, stops, finish, caution) = each(
    (css(".option.best"), "9 27", "P1 wins", "9–11"),
    ("Remove the stop on lap 9", "26", "P6 +33.5", "9–11"),
    ("Split laps 27–44", "9 26 35", "", "9–11"),
    ("Remove the caution", "9 26", "", ""),
  )

  tab = open_tab("/")
  tab.double_click(button)
  expect stops_of(tab, :okafor).join(" ") == stops and tab.texts(css(".band")).join("") == caution
  expect finish.is_empty() or finish_of(tab, :okafor) == finish
  tab.click("Undo")
  expect saved_race(tab) == example.scenario() and tab.is_disabled("Undo")
}

test "holding Delete or Backspace removes one stop, and a second press removes another" {
  key = each("delete", "backspace")
  tab = open_tab("/")
  tab.focus("Okafor's stop on lap 9")
  tab.key_down(key)
  for _ in 0..3 { tab.key_repeat(key) }
  tab.key_up(key)
  expect stops_of(tab, :okafor) == ["26"] and finish_of(tab, :okafor) == "P6 +33.5"
  tab.press(key)
  expect stops_of(tab, :okafor).is_empty()
  for _ in 0..2 { tab.click("Undo") }
  expect saved_race(tab) == example.scenario() and tab.is_disabled("Undo")
}

// What a press leaves behind, from this race with Okafor's stop on lap 26 selected.
fn outcome(tab: BrowserTab, race: Scenario, press: fn()) -> (Scenario, List<Text>) {
  save_from_another_tab(tab, race)
  tab.press_in("Okafor's stop on lap 26", "enter")
  press()
  (saved_race(tab), tab.texts(css(".selected, :is(button, select):focus")))
}

test "on any button that edits the plan, a double click or a held Enter does what a click does" {
  set_time_limit(120s)
  var start = example.scenario().after(:add_stop(:okafor, 35, :h1))
  group = each("stints", "stops", "nearby laps", "caution", "no caution")
  if group == "no caution" { start.apply(:caution(none)) }
  buttons: List<Text> = match group {
    "stints" => start.stints(:okafor).map(it => "Split laps {it.first}–{it.last}")
    "stops" => start.stops(:okafor).flat_map(it => ["Lap {it}", "Remove the stop on lap {it}"])
    "nearby laps" => [1, 4, 6, 9].map(at => css("button.option:nth-of-type({at})"))
    "caution" => ["Remove the caution", "Pit under caution", "Start over"]
    else => ["Add a caution"]
  }

  // On a phone the rows wrap, so other controls slide under the pointer.
  tab = open_tab("/")
  tab.resize(each(1280, 390), 1400)
  for button in buttons {
    once = outcome(tab, start, () => tab.click(button))
    expect (button, outcome(tab, start, () => tab.double_click(button))) == (button, once)
    held = outcome(tab, start, () => {
      tab.focus(button)
      tab.key_down("enter")
      for _ in 0..2 { tab.key_repeat("enter") }
      tab.key_up("enter")
    })

    expect (button, held) == (button, once)
  }
}

test "holding S adds one stop" {
  tab = open_race(procession(20))
  tab.key_down("s")
  for _ in 0..3 { tab.key_repeat("s") }
  expect stops_of(tab, :okafor) == ["1"]
}

test "separate clicks each count, as do quick ones on a step, and a held arrow repeats" {
  set_time_limit(120s)
  tab = open_tab("/")
  for lap in [9, 26] { tab.click("Remove the stop on lap {lap}") }
  expect stops_of(tab, :okafor).is_empty()
  tab.double_click("Undo")
  expect stops_of(tab, :okafor) == ["9", "26"]
  tab.double_click("Redo")
  expect stops_of(tab, :okafor).is_empty()

  tab.double_click("One more lap run")
  expect tab.value("Laps run") == "2"
  tab.double_click("One lap fewer run")
  expect tab.value("Laps run") == "0"
  tab.double_click("Next lap")
  expect tab.texts(css(".circuit .lap")) == ["Lap 3 of 44"]
  tab.double_click("Previous lap")
  expect tab.texts(css(".circuit .lap")) == ["Lap 1 of 44"]

  tab.focus("Tanaka's stop on lap 20")
  tab.key_down("right")
  for _ in 0..2 { tab.key_repeat("right") }
  expect stops_of(tab, :tanaka) == ["23"]
}
