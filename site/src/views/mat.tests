import test_tabs { BrowserTab, css }
import ../helpers { moves, open_game, status }

with test_tabs

fn pull_across(tab: BrowserTab, from: F64, to: F64, y: F64 = 150.0) {
  tab.point_at(css("#mat"), from, y)
  tab.pointer_down()
  tab.point_at(css("#mat"), to, y)
}

test "dragging the paper plans a fold" {
  tab = open_game()
  pull_across(tab, 510.0, 330.0)
  expect status(tab) == "Beat 1. Let go to fold F onto D." and moves(tab) == []
  tab.pointer_up()
  expect moves(tab) == ["1: F → D"]
}

test "dragging a letter plans a fold, and doesn't press the letter too" {
  tab = open_game()
  pull_across(tab, 500.0, 300.0, y: -36.0)
  tab.pointer_up()
  expect moves(tab) == ["1: F → D"] and tab.count(css(".landing")) == 0
  tab.click("Line T")
  expect tab.texts(css(".landing")) == ["P", "R"]
}

test "paper that's barely lifted springs back" {
  tab = open_game()
  pull_across(tab, 500.0, 460.0)
  expect status(tab) == "Beat 1. Keep pulling to fold F onto D."
  tab.pointer_up()
  expect moves(tab) == []
}

test "a second finger doesn't take over, and a touch that's interrupted folds nothing" {
  tab = open_game()
  tab.finger_down(css("#mat"), 500.0, 150.0)
  tab.finger_move(css("#mat"), 300.0, 150.0)
  tab.finger_down(css("#mat"), 100.0, 0.0, finger: 2)
  tab.finger_move(css("#mat"), 100.0, 200.0, finger: 2)
  tab.finger_up(finger: 2)
  expect status(tab) == "Beat 1. Let go to fold F onto D."
  tab.cancel_touch()
  expect moves(tab) == [] and tab.count(css("#mat .back")) == 0
}

test "paper that's pulled over the van is painted after it" {
  tab = open_game()
  pull_across(tab, 400.0, 0.0)
  expect tab.count(css("#mat .van ~ .piece")) == 20
}
