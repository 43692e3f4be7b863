import test_tabs { css, wait }
import ../helpers { fold, moves, open_game, open_plan, select_beat, slot }

with test_tabs

test "a move is dragged to another beat, and trades places with one that's there" {
  tab = open_game()
  for letters in ["FD", "TR"] { fold(tab, letters) }
  tab.drag(slot(1), slot(5))
  expect moves(tab) == ["2: T → R", "5: F → D"]
  tab.drag(slot(5), slot(2))
  tab.reload()
  expect moves(tab) == ["2: F → D", "5: T → R"]
}

test "a move that's dropped off the timeline stays where it was" {
  tab = open_game()
  fold(tab, "FD")
  tab.drag(slot(1), css("#parcels"))
  expect moves(tab) == ["1: F → D"] and tab.count(css(".carried")) == 0
}

test "the keys shift a move, but not off the end" {
  tab = open_game()
  fold(tab, "FD")
  for key in ["left", "shift+left", "shift+right", "shift+right"] { tab.press(key) }
  expect moves(tab) == ["3: F → D"]
  tab.press("shift+left")
  expect moves(tab) == ["2: F → D"]
}

test "a drag is canceled if a key changes the plan under it" {
  tab = open_game()
  for letters in ["FD", "TR"] { fold(tab, letters) }
  tab.hover(slot(1))
  tab.pointer_down()
  for beat in [3, 5] { tab.point_at(slot(beat), 20.0, 20.0) }
  expect moves(tab) == ["2: T → R", "5: F → D"]
  tab.press("ctrl+z")
  tab.pointer_up()
  expect moves(tab) == ["1: F → D"]
}

test "a fold in the last beat stays folded" {
  tab = open_plan("Nobridge", ".")
  select_beat(tab, 6)
  fold(tab, "TR")
  expect moves(tab) == ["6: T → R"]
  expect tab.count(css("#mat .back")) == 7
}

test "once a move is planned, in any beat of any length of timeline, the mat shows it made" {
  set_time_limit(120s)

  // T onto R turns over the bottom row, which has this many squares.
  (town, beats, bottom_row) =
    each(("Nobridge", 6, 7), ("Scrapton", 7, 6), ("Drawbridge", 8, 6), ("Land's End", 10, 8))
  tab = open_plan(town, ".")
  for beat in reverse 1..=beats {
    tab.press_in(slot(beat), "enter")
    fold(tab, "TR")
    expect (beat, tab.count(css("#mat .back"))) == (beat, bottom_row)
    if beat > 1 { tab.click("Undo") }
  }

  for beat in 2..=beats {
    tab.press_in(slot(beat), "enter")
    tab.click("Unfold here")
    wait(2s)
    expect (beat, tab.count(css("#mat .back"))) == (beat, 0)
    tab.click("Undo")
  }
}
