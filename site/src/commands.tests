import test_tabs { BrowserTab, css, role }
import ./helpers {
  enter, finish_of, open_example_after, open_race, point_at_lap, saved_race, stops_of,
}
import ./rules/caution { Caution }
import ./rules/fixtures { procession }
import ./rules/scenario { Scenario }

with test_tabs

test "the keys step through the race, add a stop, and undo it" {
  tab = open_race(procession(20))
  tab.click("Novak")
  for key in [".", ".", ".", ",", "s"] { tab.press(key) }
  expect stops_of(tab, :novak) == ["3"]
  tab.press("ctrl+z")
  expect stops_of(tab, :novak).is_empty()
  tab.press("ctrl+shift+z")
  expect stops_of(tab, :novak) == ["3"]
  tab.press("p")
  expect tab.is_visible("Pause")
}

test "the help and the plan open by their keys, and close by Escape" {
  tab = open_race(procession(20))
  tab.press("?")
  expect tab.has_text(role(:dialog), "Play or pause")
  tab.press("escape")
  tab.press("ctrl+p")
  expect tab.texts(css("dialog h2")) == ["Kestrel race plan"]
  tab.press("escape")
  expect tab.count(role(:dialog)) == 0
}

test "Undo's keys go back through a typed gap and a press, and the laps stay run" {
  set_time_limit(120s)
  tab = open_example_after(24)
  for button in ["Remove the caution", "Add a caution", "Pit under caution"] { tab.click(button) }
  enter(tab, "Okafor's gap", "12.5")
  tab.press("ctrl+z")
  expect tab.value("Okafor's gap") == "1.400"
  tab.press("ctrl+z")
  expect finish_of(tab, :okafor) == "P5 +1.6" and stops_of(tab, :lindqvist) == ["9", "34"]
  tab.press("ctrl+shift+z")
  expect finish_of(tab, :okafor) == "P9 +32.5"
  tab.click(css("h1"))
  tab.reload()
  expect tab.value("Laps run") == "24"
}

test "Ctrl+Z undoes a move from a gap's field, and does nothing during a drag" {
  set_time_limit(120s)
  tab = open_example_after(24)
  tab.press_in("Okafor's stop on lap 26", "right")
  tab.click("Okafor's gap")
  tab.press("ctrl+z")
  tab.click(css("h1"))
  expect stops_of(tab, :okafor) == ["9", "26"] and saved_race(tab).laps_run() == 24

  tab.hover("Okafor's stop on lap 26")
  tab.pointer_down()
  point_at_lap(tab, :okafor, 30.0, race_laps: 44)
  tab.press("ctrl+z")
  tab.pointer_up()
  tab.click(css("h1"))
  expect stops_of(tab, :okafor) == ["9", "30"] and saved_race(tab).laps_run() == 24
}

const typed_fields: List<Text> = ["Laps run", "Okafor's gap", "Walsh's pace"]

// The saved race, and what the fields show.
fn state(tab: BrowserTab) -> (Scenario, List<Text>) {
  (saved_race(tab), typed_fields.map(label => tab.value(label)))
}

// Both the page and the browser are left with typing to undo, and the page with a step to redo.
// This gives the states that Undo and Redo go through, of which the page is at the fourth.
fn type_a_history(tab: BrowserTab) -> List<(Scenario, List<Text>)> {
  tab.click("Race setup")
  var states: List<(Scenario, List<Text>)> = [state(tab)]
  for at, text in ["3", "2.5", "0.7", "4"] {
    enter(tab, typed_fields[at % 3], text)
    states.push(state(tab))
  }

  tab.click("Undo")
  states
}

fn open_under_way() -> BrowserTab {
  open_race(
    procession(20)
      .after(:add_stop(:okafor, 8, :h1))
      .after(:caution(Caution { first: 10, last: 13 }))
      .after(:laps_run(2))
  )
}

test "wherever the focus is, Undo's keys go through just the states that its buttons do" {
  set_time_limit(120s)
  tab = open_under_way()
  states = type_a_history(tab)
  focused = each(typed_fields + ["Reyes's gap", "Tire change", "Okafor's stop on lap 8"])
  tab.focus(focused)
  var at = 3
  for step in [-1, -1, -1, -1, 1, 1, 1, 1, 1, -1] {
    tab.press(if step < 0 { "ctrl+z" } else { "ctrl+shift+z" })
    at = (at + step).clamp(0, 4)
    expect state(tab) == states[at] and tab.is_focused(focused)
  }

  // The browser has a second key for its own redo.
  tab.press("ctrl+y")
  tab.click(css("h1"))
  expect state(tab) == states[at]
}

test "with an unfinished entry, Undo's keys change nothing else" {
  set_time_limit(120s)
  tab = open_under_way()
  states = type_a_history(tab)
  label = each(typed_fields)
  tab.type(label, "1")
  tab.press("ctrl+shift+z")
  expect saved_race(tab) == states[3].0 and tab.value(label) == "1"
  tab.press("ctrl+z")
  expect state(tab) == states[3] and tab.is_focused(label)

  // Now that the entry has gone, the keys are the page's again.
  tab.press("ctrl+z")
  tab.click(css("h1"))
  expect state(tab) == states[2]
}

test "during any drag, and in a dialog, Undo's keys do nothing" {
  set_time_limit(120s)
  tab = open_under_way()
  states = type_a_history(tab)
  target = each(
    "Okafor's stop on lap 8",
    "Caution on laps 10–13",
    "End of the caution",
    "Scrub through the race",
    "Tire change",
    css(".slot b", text: "Moreau"),
    "How it works",
    "Print plan",
  )

  is_dialog = target is "How it works" | "Print plan"
  box = tab.bounding_box(target)
  tab.hover(target)
  tab.pointer_down()
  if is_dialog { tab.pointer_up() } else { tab.point_at(target, box.width / 2.0 + 60.0, 5.0) }
  shown = tab.texts(css(".car, .band, .setting b"))
  for key in ["ctrl+z", "ctrl+z", "ctrl+shift+z", "ctrl+y"] {
    tab.press(key)
    expect saved_race(tab) == states[3].0 and tab.texts(css(".car, .band, .setting b")) == shown
    if not is_dialog { expect state(tab) == states[3] }
  }

  // Afterward they work again, and the drag was at most one step.
  if is_dialog { tab.press("escape") } else { tab.pointer_up() }
  tab.click(css("h1"))
  if state(tab) != states[3] { tab.press("ctrl+z") }
  expect state(tab) == states[3]
  tab.press("ctrl+z")
  expect state(tab) == states[2]
}

test "Undo's keys go on working once they've taken away the field that had the focus" {
  tab = open_example_after(24)
  tab.press_in("Okafor's gap", "ctrl+z")
  expect tab.count(css(".gap-fields")) == 0
  tab.press("ctrl+shift+z")
  expect tab.value("Laps run") == "24"
}
