import test_tabs { css, wait }
import ./helpers { is_van_at, open_game, run_to_end, select_beat, status }

with test_tabs

test "with no folds, the van drives to the river and stops" {
  tab = open_game()
  expect tab.count(css("#mat .square")) == 28 and is_van_at(tab, 0, 1)
  run_to_end(tab)
  expect status(tab) == "Missed connection in beat 3. The square ahead has no street on it."
  expect is_van_at(tab, 2, 1, rolled: 17)
  expect tab.texts(css(".failed")) == ["3"]
}

test "choosing a beat shows where the van will be as it begins" {
  tab = open_game()
  select_beat(tab, 3)
  expect is_van_at(tab, 2, 1)
  select_beat(tab, 2)
  expect is_van_at(tab, 1, 1)
}

test "a run that's stopped stays stopped" {
  tab = open_game()
  tab.click("Start the engine")
  wait(900ms)
  tab.click("Stop the engine")
  wait(5s)
  expect status(tab).starts_with("Beat 2.") and is_van_at(tab, 1, 1)
}
