// The examples in README.md, step by step.
import test_tabs { css }
import ./helpers {
  blank_sheet, check_town, expect_gold, fold, follow, is_van_at, open_game, paint_with, run_to_end,
  select_beat, share, status, town_name,
}

with test_tabs

test "Nobridge is won as the README shows" {
  tab = open_game()
  expect town_name(tab) == "Nobridge"
  select_beat(tab, 3)
  expect is_van_at(tab, 2, 1)
  fold(tab, "FD")
  run_to_end(tab)
  expect status(tab) == "All delivered! You played 1 move, and nobody could use fewer."
  expect tab.is_visible("Town 1: Nobridge, solved at par")
}

test "a town is drawn, checked and shared as the README shows" {
  set_time_limit(120s)
  tab = open_game()
  blank_sheet(tab)
  tab.click("Water")
  for x in 1..=2 { tab.click(css("#at-front-{x}-0")) }
  paint_with(tab, "Lower customer", "front-3-0")
  tab.type("Name", "Ford")
  expect check_town(tab).starts_with("Passed, at par 1.")
  expect town_name(follow(share(tab, "Share"))) == "Ford"
  tab.click("Play")
  fold(tab, "DB")
  run_to_end(tab)
  expect_gold(tab, "Ford", 1, ["1: D → B"])
}
