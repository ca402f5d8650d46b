import test_tabs { BrowserTab, css, open_blank_tab, wait }
import ../helpers { enter, finish_of, open_example_after, open_race, saved_race, take_notices }
import ../rules/fixtures { example_after }
import ../rules/scenario { Change, Scenario }
import ../rules/tires { Rubber }

with test_tabs

// One of each kind of field on the page.
table Field | label: Str      | panel: Str   | counts_laps: Bool | range: Str {
  laps_run  | "Laps run"      | "Gaps"       | true              | "a whole number from 0 to 43"
  gap       | "Okafor's gap"  | "Gaps"       | false             | "from 0 to 999 s, to a thousandth"
  car_pace  | "Okafor's pace" | "Race setup" | false             | "from 0 to 5 s"
  set_pace  | "M1's pace"     | "Tire sets"  | false             | "from 0 to 5 s"
  wear      | "M1's wear"     | "Tire sets"  | false             | "from 0 to 0.5 s"
  age       | "M1's age"      | "Tire sets"  | true              | "from 0 to 30 laps"
}

fn open_field(field: Field) -> BrowserTab {
  tab = open_race(example_after(24))
  tab.click(field.panel)
  tab
}

// The race with a number in a field, which is laps or milliseconds.
fn Field.set_to(self, number: Int) -> Scenario {
  m1 = example_after(24).rubber(:kestrel, :m1)
  change: Change = match self {
    :laps_run => :laps_run(number)
    :gap => :gap(:okafor, number)
    :car_pace => :deficit(:okafor, number)
    :set_pace => :rubber(:kestrel, :m1, Rubber { ..m1, pace: number })
    :wear => :rubber(:kestrel, :m1, Rubber { ..m1, wear_rate: number })
    :age => :rubber(:kestrel, :m1, Rubber { ..m1, used_laps: number })
  }

  example_after(24).after(change)
}

fn Field.too_large(self) -> List<Text> {
  match self {
    :laps_run => ["44"]
    :gap => ["999.001", "1000"]
    :car_pace | :set_pace => ["5.001"]
    :wear => ["0.501", "0.6"]
    :age => ["31"]
  }
}

fn Field.unreadable(self) -> List<Text> {
  // Without its odd part, each of the first three kinds would be in the field's range.
  (left, right, other_unit) = if @counts_laps { ("1", "2", " s") } else { ("0", ".2", " LAP") }
  marks = [":", ",", " ", "'", "/", "_", "-", "+", "m", "x", "½"]
  likely_slips: List<Text> = if @counts_laps {
    ["2.5", "2,5"]
  } else {
    ["1.2345", "12,5", "1:05.2", "1 LAP"]
  }

  marks.map(mark => "{left}{mark}{right}")
    + ["−", "P", "<", "1:"].map(mark => "{mark}{left}{right}")
    + [other_unit, " ms", "%", "k", ".3.4", "345.6"].map(mark => "{left}{right}{mark}")
    + ["", "DNF", "abc"]
    + likely_slips
}

// Hands in every entry that this kind of field refuses, by `key`.
fn expect_refusals(tab: BrowserTab, field: Field, label: Str, key: Str) {
  rule = "{label} has to be {field.range}."
  advice = if field.counts_laps { "whole laps" } else { "plain seconds, with up to three decimals" }
  entries = field.unreadable().map(text => (text, "{rule} Type {advice}."))
    + (field.too_large() + ["-1"]).map(text => (text, rule))
  before = tab.value(label)
  for at, (text, notice) in entries {
    if at % 3 == 2 {
      tab.type(label, "")
      tab.paste(label, text)
    } else {
      tab.type(label, text)
    }

    tab.press(key)
    expect (text, take_notices(tab), tab.value(label)) == (text, [notice], before)
  }
}

test "in every field, an entry that's out of range or no plain number is refused with a notice" {
  set_time_limit(120s)
  field = each(Field.all)
  tab = open_example_after(24)
  tab.click(field.panel)
  expect_refusals(tab, field, field.label, each("enter", "tab"))
  expect saved_race(tab) == example_after(24) and finish_of(tab, :okafor) == "P7 +30.0"

  // None of them was a step of Undo.
  tab.click("Undo")
  expect tab.value("Laps run") == "0" and tab.is_disabled("Undo")
}

test "a refused entry leaves a gap that was typed before it" {
  set_time_limit(120s)
  typed = example_after(24).after(:gap(:moreau, 3000))
  tab = open_race(typed)
  expect_refusals(tab, :gap, "Moreau's gap", each("enter", "tab"))
  expect tab.value("Moreau's gap") == "3.000" and tab.value("Laps run") == "24"
  expect saved_race(tab) == typed and tab.is_disabled("Undo")
}

test "in every field, a number is taken as typed, however it's spelled" {
  set_time_limit(120s)
  field = each(Field.all)
  tab = open_field(field)
  entries: List<(Text, Int)> = if field.counts_laps {
    [("12", 12), ("+3", 3), (" 4 ", 4), ("005", 5), ("6.", 6), ("7 laps", 7), ("１３", 13)]
  } else {
    [("0.125", 125), ("+0.3", 300), (" .4 ", 400), ("0.2000", 200), ("15e-2", 150), ("0.25 s", 250)]
  }

  for (text, number) in entries {
    enter(tab, field.label, text)
    expect saved_race(tab) == field.set_to(number) and take_notices(tab).is_empty()
  }
}

test "the up and down keys step a field, as far as 0" {
  set_time_limit(120s)
  (field, typed, up, down) = each(
    (Field.laps_run, "1", 2, 1),
    (Field.gap, "0.25", 1250, 250),
    (Field.wear, "0.002", 5, 0),
    (Field.age, "1", 2, 1),
  )

  tab = open_field(field)
  tab.type(field.label, typed)
  for (key, number) in [("up", up), ("down", down), ("down", 0), ("down", 0)] {
    tab.press(key)
    expect saved_race(tab) == field.set_to(number) and take_notices(tab).is_empty()
  }
}

test "a step past the limit is refused as an entry is, and a whole number may have a point" {
  tab = open_example_after(43)
  tab.press("up")
  expect take_notices(tab) == ["Laps run has to be a whole number from 0 to 43."]
  expect tab.value("Laps run") == "43"
  enter(tab, "Laps run", "2.0")
  expect tab.value("Laps run") == "2" and take_notices(tab).is_empty()
  enter(tab, "Laps run", "Lap 24")
  expect take_notices(tab) == ["Laps run has to be a whole number from 0 to 43. Type whole laps."]
  expect tab.value("Laps run") == "2"
}

test "a field's arrows step it, and holding one is a single change" {
  field = each(Field.set_pace, :car_pace)
  tab = open_field(field)
  tab.set_frame_rate(2)
  enter(tab, field.label, "1")
  arrows = `.number-field:has([aria-label="` + field.label + `"])`
  tab.click(css("{arrows} .down"))
  expect saved_race(tab) == field.set_to(995) and tab.is_focused(field.label)
  tab.hover(css("{arrows} .up"))
  tab.pointer_down()
  wait(475ms)
  tab.pointer_up()
  expect saved_race(tab) == field.set_to(1020)
  tab.click("Undo")
  expect saved_race(tab) == field.set_to(995)
}

test "a decimal comma is read in a browser whose language has one" {
  tab = open_blank_tab()
  tab.set_language("de")
  tab.visit("/")
  enter(tab, "Laps run", "24")
  enter(tab, "Okafor's gap", each("12,5", "12.5"))
  enter(tab, "Laps run", "2,5")
  expect take_notices(tab) == ["Laps run has to be a whole number from 0 to 43. Type whole laps."]
  expect saved_race(tab) == Field.gap.set_to(12_500)
}

test "an entry is taken, though it's the number that the field had before a step" {
  tab = open_field(:laps_run)

  // Measuring moves the test to Chromium, whose change event misses this entry.
  _ = tab.bounding_box("Laps run")
  tab.type("Laps run", "30")
  tab.press("up")
  tab.type("Laps run", "24")
  tab.press(each("enter", "tab"))
  expect saved_race(tab) == example_after(24)
}
