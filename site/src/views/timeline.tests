import test_tabs { css, wait }
import ../helpers {
  fold, is_van_at, moves, open_game, open_plan, run_to_end, select_beat, slot, status,
}

with test_tabs

test "a move is dragged to another beat, and trades places with one that's there" {
  tab = open_game()
  for letters in ["FD", "TR"] { fold(tab, letters) }
  tab.drag(slot(1), slot(5))
  expect moves(tab) == ["2: T → R", "5: F → D"]
  tab.drag(slot(5), slot(2))
  tab.reload()
  expect moves(tab) == ["2: F → D", "5: T → R"]
}

test "a move that's dropped off the timeline stays where it was" {
  tab = open_game()
  fold(tab, "FD")
  tab.drag(slot(1), css("#parcels"))
  expect moves(tab) == ["1: F → D"] and tab.count(css(".carried")) == 0
}

test "the keys shift a move, but not off the end" {
  tab = open_game()
  fold(tab, "FD")
  for key in ["left", "shift+left", "shift+right", "shift+right"] { tab.press(key) }
  expect moves(tab) == ["3: F → D"]
  tab.press("shift+left")
  expect moves(tab) == ["2: F → D"]
}

test "a drag is canceled if a key changes the plan under it" {
  tab = open_game()
  for letters in ["FD", "TR"] { fold(tab, letters) }
  tab.hover(slot(1))
  tab.pointer_down()
  for beat in [3, 5] { tab.point_at(slot(beat), 20.0, 20.0) }
  expect moves(tab) == ["2: T → R", "5: F → D"]
  tab.press("ctrl+z")
  tab.pointer_up()
  expect moves(tab) == ["1: F → D"]
}

test "a fold in the last beat stays folded" {
  tab = open_plan("Nobridge", ".")
  select_beat(tab, 6)
  fold(tab, "TR")
  expect moves(tab) == ["6: T → R"]
  expect tab.count(css("#mat .back")) == 7
}

test "once a move is planned, in any beat of any length of timeline, the mat shows it made" {
  set_time_limit(120s)

  // T onto R turns over the bottom row, which has this many squares.
  (town, beats, bottom_row) =
    each(("Nobridge", 6, 7), ("Scrapton", 7, 6), ("Drawbridge", 8, 6), ("Land's End", 10, 8))
  tab = open_plan(town, ".")
  for beat in reverse 1..=beats {
    tab.press_in(slot(beat), "enter")
    fold(tab, "TR")
    expect (beat, tab.count(css("#mat .back"))) == (beat, bottom_row)
    if beat > 1 { tab.click("Undo") }
  }

  for beat in 2..=beats {
    tab.press_in(slot(beat), "enter")
    tab.click("Unfold here")
    wait(2s)
    expect (beat, tab.count(css("#mat .back"))) == (beat, 0)
    tab.click("Undo")
  }
}

test "End shows what the plan leaves, and takes no move" {
  set_time_limit(120s)
  planned: List<Text> = ["3: F → D", "6: T → R"]
  tab = open_plan("Nobridge", ". . FD")
  select_beat(tab, 6)
  fold(tab, "TR")
  expect status(tab) == "End. That's everyone. Start the engine!" and is_van_at(tab, 4, 1)

  tab.point_at(css("#mat"), 500.0, 150.0)
  tab.pointer_down()
  tab.point_at(css("#mat"), 300.0, 150.0)
  tab.pointer_up()
  for letter in ["A", "C"] { tab.press_in("Line {letter}", "enter") }
  for key in ["u", "backspace", "shift+left", "shift+right", "right"] { tab.press(key) }
  expect moves(tab) == planned and tab.texts(css(".slot[aria-pressed=true]")) == ["End"]

  // The paper is five squares by three.
  squares = tab.bounding_boxes(css("#mat .ground"))
  first = squares[0]
  expect squares.map(box => ((box.x - first.x) / first.width).round()).max() == 4.0
  expect squares.map(box => ((box.y - first.y) / first.width).round()).max() == 2.0

  for key in ["left", "shift+right"] { tab.press(key) }
  expect status(tab).starts_with("Beat 6.") and moves(tab) == planned
  tab.drag(slot(6), "End")
  expect moves(tab) == planned
}

test "End is chosen by a press or by the arrow, and keeps quiet about the fuel" {
  tab = open_plan("Land's End", ". CE u BH u RT")
  tab.click("End")
  expect status(tab).starts_with("End. This is how the plan leaves the town.")
  tab.press("left")
  expect status(tab).starts_with("Beat 10.")
  tab.press("right")
  expect status(tab).starts_with("End.")
}

test "End adds no fuel, and is where a run that uses it all stops" {
  set_time_limit(120s)
  tab = open_plan("Land's End", ". CE u BH u RT")
  run_to_end(tab)
  expect status(tab).starts_with("Out of fuel.") and is_van_at(tab, 6, 3)
  expect tab.texts(css(".slot[aria-pressed=true]")) == ["End"] and tab.count(css(".failed")) == 0
}

test "on a phone, a move that's dropped on the town doesn't go to a beat that's under it" {
  set_time_limit(120s)
  tab = open_plan("Drawbridge", ". . . . . . . PR")
  tab.resize(390, 844)
  run_to_end(tab)
  tab.hover(slot(8))
  tab.pointer_down()
  for y in [0.0, -50.0] { tab.point_at(slot(8), 20.0, y) }
  expect tab.count(css(".carried")) == 1
  tab.pointer_up()
  expect moves(tab) == ["8: P → R"]
}
