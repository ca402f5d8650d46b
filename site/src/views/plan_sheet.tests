import test_tabs { css }
import ../helpers { open_race }
import ../rules/examples { procession }
import ../rules/scenario { Caution }
import ../rules/tires { Rubber, TireSet }

with test_tabs

test "the sheet has each of our stints, with the gaps after it" {
  var race = procession(20).after(:add_stop(:okafor, 5, :h1)).after(:add_stop(:lindqvist, 5, :h2))
  race.apply(:add_stop(:lindqvist, 12, :m1))
  tab = open_race(race)
  tab.click("Print plan")
  expect tab.texts(css(".assumptions"))
    == ["20 laps, with no caution. A stop under green costs 21.0 s, and passing takes 0.8 s a lap."]
  expect tab.texts(css("#plan-okafor h3")) == ["Okafor starts P1 and finishes P9"]
  expect tab.texts(css("#plan-okafor tbody tr"))
    == ["1–5 M1 new Pit on 5 P9 DUA 17.4 s LIN 3.0 s", "6–20 H1 new Flag P9 DUA 17.4 s LIN 24.0 s"]
  expect tab.texts(css("#plan-lindqvist tbody tr")) == [
    "1–5 M2 new Pit on 5 P10 OKA 3.0 s – Waits 2.6 s for OKA.",
    "6–12 H2 new Pit on 12 P10 OKA 24.0 s –",
    "13–20 M1 5 laps old Flag P10 OKA 24.0 s –",
  ]
}

test "it warns of traffic, and says when a stop is under caution" {
  // Okafor is at the back of the queue after lap 3, behind a car that loses 0.5 s on 17 laps.
  race = procession(20).after(:caution(Caution { first: 1, last: 3 })).after(:deficit(:duarte, 500))
  tab = open_race(race.after(:add_stop(:okafor, 1, :h1)))
  tab.click("Print plan")
  expect tab.has_text(css(".assumptions"), "with a caution on laps 1–3.")
  expect tab.is_visible("Under caution. Loses 8.5 s behind DUA.")
}

test "the likely gaps are given with less and more wear" {
  // Twenty laps of this wear cost 19 s, and a fifth of that is 3.8 s.
  tab = open_race(procession(20).after(:rubber(:marlin, :m2, Rubber { pace: 0, wear_rate: 100 })))
  tab.click("Print plan")
  rows = tab.texts(css("#likely-result tbody tr"))
  expect rows[0] == "Okafor None P1 P1 P1"
  expect rows[9] == "Duarte None P10 +22.6 s P10 +18.8 s P10 +26.4 s"
}

test "a plan with a stop on every lap is printed whole, without the editor or the buttons" {
  var race = procession(40)
  for lap in 1..40 {
    race.apply(:add_stop(:okafor, lap, [TireSet.s1, :s2][lap % 2]))
  }

  tab = open_race(race)
  tab.click("Print plan")
  expect tab.is_visible("Close") and tab.is_visible(css(".timeline"))
  tab.set_printing(true)
  expect tab.texts(css("#plan-okafor tbody tr")).size == 40
  expect not tab.is_visible("Close") and not tab.is_visible(css(".timeline"))
}
