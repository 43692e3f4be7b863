import test_tabs { css, wait }
import ./helpers {
  fold, is_van_at, moves, open_game, open_plan, open_town, run_to_end, select_beat, status,
}

with test_tabs

test "with no folds, the van drives to the river and stops" {
  tab = open_game()
  expect tab.count(css("#mat .square")) == 28 and is_van_at(tab, 0, 1)
  run_to_end(tab)
  expect status(tab) == "Missed connection in beat 3. The square ahead has no street on it."
  expect is_van_at(tab, 2, 1, rolled: 17)
  expect tab.texts(css(".failed")) == ["3"]
}

test "choosing a beat shows where the van will be as it begins" {
  tab = open_game()
  select_beat(tab, 3)
  expect is_van_at(tab, 2, 1)
  select_beat(tab, 2)
  expect is_van_at(tab, 1, 1)
}

test "a run that's stopped stays stopped" {
  tab = open_game()
  tab.click("Start the engine")
  wait(900ms)
  tab.click("Stop the engine")
  wait(5s)
  expect status(tab).starts_with("Beat 2.") and is_van_at(tab, 1, 1)
}

test "folding the river away delivers the parcel" {
  tab = open_game()
  select_beat(tab, 3)
  fold(tab, "FD")
  expect moves(tab) == ["3: F → D"]
  expect tab.texts(css("#budget")) == ["1 of 3 moves · par 1"]
  expect tab.count(css("#mat .served")) == 0
  run_to_end(tab)
  expect status(tab) == "All delivered! You played 1 move, and nobody could use fewer."
  expect is_van_at(tab, 4, 1) and tab.count(css("#mat .served")) == 1
}

test "a fold that would cover the van stops the run and says so" {
  tab = open_game()
  select_beat(tab, 2)
  fold(tab, "FB")
  expect status(tab)
    == "Beat 3. The van would be covered in beat 2. Change that move, or remove it."
  run_to_end(tab)
  expect status(tab).starts_with("Stopped in beat 2: the van would be covered.")
  expect is_van_at(tab, 1, 1)
}

test "unfolding draws every square back in its place, the right way round" {
  tab = open_game()
  expect tab.is_disabled("Unfold here")
  fold(tab, "HD")
  expect tab.count(css("#mat .back")) == 8
  tab.click("Unfold here")
  wait(2s)
  expect moves(tab) == ["1: H → D", "2: Unfold"]
  for i in 0..28 {
    at_home = "matrix(1.000 0.000 0.000 1.000 {i % 7 * 100}.0 {i / 7 * 100}.0)"
    expect tab.count(css("#mat .piece[transform='{at_home}'] .front")) == 1
  }
}

test "a planned fold is shown as a diagram, and a new one replaces it" {
  tab = open_game()
  fold(tab, "FD")
  select_beat(tab, 1)
  expect tab.attribute(css(".diagram .arrow"), "d") == "M500.0 350.0Q400.0 260.0 300.0 350.0"
  fold(tab, "TR")
  expect moves(tab) == ["1: T → R"]
}

test "a full plan takes no more moves until one is removed" {
  tab = open_game()
  for letters in ["FD", "TR"] { fold(tab, letters) }
  tab.click("Unfold here")
  expect status(tab) == "Beat 4. You have no moves left. Remove one, or start the engine."
  expect tab.is_disabled("Unfold here") and tab.is_disabled("Line A")
  tab.click("Remove the move in beat 2")
  expect moves(tab) == ["1: F → D", "3: Unfold"] and tab.is_enabled("Line A")
}

test "an unfold whose fold was removed jams the paper" {
  tab = open_game()
  fold(tab, "FD")
  tab.click("Unfold here")
  tab.click("Remove the move in beat 1")
  run_to_end(tab)
  expect status(tab) == "The paper jammed in beat 2. There's no fold left to open."
}

test "the widest town and the longest timeline fit a phone" {
  tab = open_game()
  tab.resize(360, 740)
  for town in [2, 9] {
    open_town(tab, town)
    expect not tab.overflows_horizontally(css("html"))
  }
}

test "on a small phone, Hint is on the screen" {
  tab = open_game()
  tab.resize(320, 640)
  hint = tab.bounding_box("Hint")
  expect hint.x + hint.width <= 320.0
}

test "each part of the page holds its contents, on both sides of each change of layout" {
  set_time_limit(120s)
  tab = open_plan("Land's End", ". RT . . . . u HB . u")
  for width in [320, 360, 390, 575, 576, 703, 704, 959, 960, 1151, 1152, 1920] {
    tab.resize(width, 740)
    parts = ["html", "header", ".workbench", ".tools", ".timeline", "section.paper"]
    expect parts.filter(part => tab.overflows_horizontally(css(part))) == []
  }
}

test "the page survives being used at random" {
  set_time_limit(120s)
  open_game().run_random_steps(80)
}

test "with reduced motion, choosing a beat jumps straight to it" {
  tab = open_game()
  tab.set_reduced_motion(true)
  tab.click("Beat 3: no move")
  expect is_van_at(tab, 2, 1)
}
