import test_tabs { css }
import ../helpers { fold, open_game, run_to_end, select_beat }

with test_tabs

test "the first missed connection is marked, until the plan is changed" {
  tab = open_game()
  expect tab.count(css("#trouble")) == 0
  run_to_end(tab)
  select_beat(tab, 1)
  expect tab.attribute(css("#track"), "d") == "M50.0 175.0L267.0 175.0"
  expect tab.attribute(css("#trouble"), "transform") == "translate(300.0 175.0)"
  expect tab.attribute(css(".met"), "transform") == "translate(300.0 100.0)"
  expect tab.texts(css("#parcels")) == ["0 of 1 parcel"]
  fold(tab, "FD")
  expect tab.count(css("#trouble")) == 0
}

test "the trail leaps the river, and says in which beat" {
  tab = open_game()
  fold(tab, "FD")
  run_to_end(tab)
  expect tab.attribute(css("#track"), "d") == "M50.0 175.0L300.0 175.0M500.0 175.0L650.0 175.0"
  expect tab.texts(css(".leap-beat")) == ["3"]
  expect tab.texts(css("#parcels")) == ["1 of 1 parcel"] and tab.count(css("#trouble")) == 0
}
