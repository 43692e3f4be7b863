import test_tabs { css, wait }
import ../helpers { fold, moves, open_game, open_plan, open_town, run_to_end, slot, status }

with test_tabs

test "Undo brings back a cleared plan, and doesn't reach into another town" {
  tab = open_game()
  expect tab.is_disabled("Undo") and tab.is_disabled("Clear")
  for letters in ["FD", "TR"] { fold(tab, letters) }
  tab.click("Clear")
  expect moves(tab) == []
  tab.click("Undo")
  tab.click("Undo")
  expect moves(tab) == ["1: F → D"] and status(tab).starts_with("Beat 2.")
  tab.click("Redo")
  open_town(tab, 2)
  expect tab.is_disabled("Undo") and tab.is_disabled("Redo")
  open_town(tab, 1)
  expect moves(tab) == ["1: F → D", "2: T → R"]
}

test "changing the plan during a run stops the engine" {
  tab = open_game()
  fold(tab, "FD")
  tab.click("Start the engine")
  wait(2s)
  tab.click("Undo")
  wait(5s)
  expect status(tab).starts_with("Beat 1.") and tab.count(css(".unsolved")) == 12
}

test "each hint shows one more move, and leaves the plan alone" {
  tab = open_game()
  open_town(tab, 4)
  tab.click("Hint")
  expect tab.texts(css(".tip")) == ["Hint: P → R"] and tab.count(css("li:nth-child(2) .tip")) == 1
  tab.click("Hint")
  expect tab.texts(css("li:nth-child(5) .tip")) == ["Hint: Unfold"]
  expect tab.is_disabled("Hint") and moves(tab) == []
  open_town(tab, 5)
  expect tab.count(css(".tip")) == 0
}

test "the keys work the timeline" {
  tab = open_game()
  fold(tab, "FD")
  for key in ["right", "right", "u", "u"] { tab.press(key) }
  expect moves(tab) == ["1: F → D", "4: Unfold"]
  for key in ["left", "backspace"] { tab.press(key) }
  expect moves(tab) == ["1: F → D"]
  tab.click("Line A")
  tab.press("escape")
  expect tab.count(css(".landing")) == 0
  tab.press("s")
  wait(5s)
  expect status(tab).starts_with("All delivered!")
}

test "making a move that's already there leaves nothing more to undo" {
  tab = open_plan("Nobridge", "FD")
  fold(tab, "FD")
  expect moves(tab) == ["1: F → D"] and tab.is_disabled("Undo")
}

test "a cleared plan can be brought back after pressing the open town's own stamp" {
  tab = open_plan("Nobridge", "FD TR")
  tab.click("Clear")
  open_town(tab, 1)
  tab.press("ctrl+z")
  expect moves(tab) == ["1: F → D", "2: T → R"]
}

test "a control that neither edits the plan nor leaves the town keeps Undo, Redo, hints and the mark" {
  set_time_limit(120s)
  tab = open_plan("Nobridge", "u u u")
  for beat in [3, 2] { tab.click("Remove the move in beat {beat}") }
  for label in ["Undo", "Hint"] { tab.click(label) }
  run_to_end(tab)

  controls = List.filled_by(6, i => slot(i + 1))
    + "ABCDEFGHPQRST".bytes.map(letter => "Line {Char(letter)}")
    + ["Town 1: Nobridge", "How to play"]
  for control in controls {
    tab.press_in(control, "enter")
    tab.press("escape")
    kept = [
      tab.is_enabled("Undo"), tab.is_enabled("Redo"), tab.is_visible(css(".tip")),
      tab.is_visible(css("#trouble")),
    ]
    expect (control, kept) == (control, [true; 4])
    expect moves(tab) == ["1: Unfold", "2: Unfold"]
  }
}

test "holding H a little too long gives away only one move" {
  tab = open_plan("Pocket Borough", ".")
  tab.key_down("h")
  for _ in 0..4 { tab.key_repeat("h") }
  expect tab.texts(css(".tip")) == ["Hint: D → B"]
}

test "a held key acts once, unless it steps along the timeline or through Undo" {
  set_time_limit(120s)
  command = Command.all[each(0..Command.all.size)]
  keys = command.keys.replace("mod", "ctrl").split('+').list().map(key => "{key}")
  last_key = keys[keys.size - 1]

  // From here, a second press of almost any key would change something more.
  tab = open_plan("Land's End", "IG TR GE . . AC u")
  tab.press_in(slot(7), "enter")
  for _ in 0..2 {
    for key in ["shift+right", "shift+left"] { tab.press(key) }
  }

  for _ in 0..2 { tab.press("ctrl+z") }
  tab.press_in(slot(6), "enter")
  tab.press_in("Line A", "enter")

  at_first = tab.screen()
  for key in keys { tab.key_down(key) }
  after_press = tab.screen()
  tab.key_repeat(last_key)
  expect after_press != at_first
  expect (tab.screen() != after_press) == (last_key is "left" | "right" | "z")
}

test "holding Enter or Space presses a control once" {
  set_time_limit(120s)
  (control, key) =
    each(("Hint", "enter"), ("Start the engine", "enter"), ("Line D", "enter"), ("Line D", "space"))
  tab = open_plan("Pocket Borough", ".")
  tab.focus(control)
  at_first = tab.screen()
  tab.key_down(key)
  after_press = tab.screen()
  tab.key_repeat(key)
  expect after_press != at_first and tab.screen() == after_press
}

test "Backspace during a run doesn't remove a move from a beat that the van has left" {
  tab = open_plan("Nobridge", "FD")
  tab.press("s")
  wait(2s)
  tab.press("backspace")
  expect moves(tab) == ["1: F → D"]
}

test "during a run no beat is chosen, so only a command about the whole plan can change it" {
  set_time_limit(120s)
  command = Command.all[each(0..Command.all.size)]
  tab = open_plan("Nobridge", "FD TR")
  for key in ["right", "s"] { tab.press(key) }
  expect tab.count(css(".slot[aria-pressed=true]")) == 0
  tab.press(command.keys.replace("mod", "ctrl"))
  expect moves(tab).join(", ") == if command == :clear { "" } else { "1: F → D, 2: T → R" }
}
