import test_tabs { css, open_tab }

with test_tabs

test "the page opens on a race, with every car's stints" {
  tab = open_tab("/")
  expect tab.count(css(".car")) == 10
  expect tab.texts(css("#row-lindqvist .stint"))
    == ["S3 9 laps", "M2 25 laps", "S1 10 laps · 9 old"]
}
