import test_tabs { css, open_tab }
import ./helpers { finish_of, open_race, stints_of }
import ./rules/fixtures { procession }

with test_tabs

test "the page opens on a race, with every car's stints" {
  tab = open_tab("/")
  expect tab.count(css(".car")) == 10
  expect stints_of(tab, :lindqvist) == ["S3 9 laps", "M2 25 laps", "S1 10 laps · 9 old"]
}

test "README.md's example runs as it's shown" {
  tab = open_tab("/")
  if each(false, true) {
    for button in ["Remove the stop on lap 9", "Tanaka", "Start over", "Okafor's stop on lap 26"] {
      tab.click(button)
    }
  }

  expect finish_of(tab, :okafor) == "P7 +30.0"
  expect tab.texts(css(".headline")) == ["Okafor stops on lap 26 from P3 for S2 and rejoins P9"]
  expect tab.is_visible("Tanaka by 1.2 s, on H2 · 1.16 s slower · can't be passed")
  expect tab.is_visible("Held up for 18 laps, losing 26.8 s, behind Tanaka.")
  expect tab.texts(css(".advice")) == ["Best is 1 lap later: P1, 27.3 s faster."]

  tab.click("Stop on lap 27: rejoins P9, finishes P1, 27.3 s faster")
  expect tab.is_visible("Tanaka by 0.4 s, on H2 · 1.20 s slower · can be passed")
  expect finish_of(tab, :okafor) == "P1 wins"

  tab.click("Print plan")
  tab.click("Print")
  expect tab.texts(css("#plan-okafor h3")) == ["Okafor starts P3 and finishes P1"]
}

test "every tab fits a phone, where the circuit has its own slider" {
  tab = open_race(procession(20))
  tab.resize(390, 800)
  tab.click("Split laps 1–20")
  for name in ["Gaps", "Tire sets", "Race setup", "Pit stop"] {
    tab.click(name)
    expect not tab.overflows_horizontally(css("html"))
  }

  tab.type("Move the field", "60")
  expect tab.texts(css(".circuit .lap")) == ["Lap 4 of 20"]
}

test "Tab goes from the top of the page to the bottom without changing what's selected" {
  set_time_limit(120s)
  tab = open_tab("/")
  tab.press_in("Lindqvist's stop on lap 9", "enter")
  tab.click(each("Pit stop", "Gaps", "Tire sets", "Race setup"))
  selected = css(`.selected, [aria-pressed="true"], [aria-selected="true"], .circuit .lap`)
  before = tab.texts(selected)
  expect tab.texts(css("#row-lindqvist .stop.selected")) == ["9"]
  tab.focus("How it works")
  while not tab.is_focused("100×") {
    tab.press("tab")
    expect tab.texts(selected) == before
  }
}

test "whatever has a tooltip can take the focus" {
  tab = open_tab("/")
  tab.click(each("Pit stop", "Gaps", "Tire sets", "Race setup"))
  expect tab.count(css("[data-tip]")) > 0

  // The tips on a set's stints only repeat the timeline.
  expect tab.count(css(`[data-tip]:not(button, [tabindex="0"], .usage span)`)) == 0
}

test "the page survives being used at random" {
  set_time_limit(120s)
  tab = open_tab("/")
  tab.set_frame_rate(2)
  tab.run_random_steps(60)
}
