import test_tabs { css, open_tab }

with test_tabs

test "Help explains Pit under caution, and opens at its top though it's longer than the window" {
  tab = open_tab("/")
  tab.resize(1280, 600)
  tab.click("How it works")
  expect tab.bounding_box(css(".help h2")).y > 0.0
  expect tab.texts(css(".help h3")).has("Pit under caution")
  expect tab.has_text(css(".help"), "its first stop after it is at most 10 laps after the pit lap")
}
