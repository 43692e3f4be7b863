import test_tabs { BrowserTab, css, wait }
import ../helpers { is_van_at, moves, open_game, open_plan, run_to_end, select_beat, status }

with test_tabs

fn pull_across(tab: BrowserTab, from: F64, to: F64, y: F64 = 150.0) {
  tab.point_at(css("#mat"), from, y)
  tab.pointer_down()
  tab.point_at(css("#mat"), to, y)
}

test "dragging the paper plans a fold" {
  tab = open_game()
  pull_across(tab, 510.0, 330.0)
  expect status(tab) == "Beat 1. Let go to fold F onto D." and moves(tab) == []
  tab.pointer_up()
  expect moves(tab) == ["1: F → D"]
}

test "dragging a letter plans a fold, and doesn't press the letter too" {
  tab = open_game()
  pull_across(tab, 500.0, 300.0, y: -36.0)
  tab.pointer_up()
  expect moves(tab) == ["1: F → D"] and tab.count(css(".landing")) == 0
  tab.click("Line T")
  expect tab.texts(css(".landing")) == ["P", "R"]
}

test "dragging a letter that has nowhere to land doesn't fold another line onto it" {
  tab = open_game()
  tab.click("Line E")
  pull_across(tab, 600.0, 720.0, y: -36.0)
  tab.pointer_up()
  expect moves(tab) == []
}

test "on a phone, a tap on a letter counts though the finger slips a little" {
  tab = open_game()
  tab.resize(360, 740)
  tab.tap("Line F")
  tab.finger_down(css("#mat"), 300.0, -36.0)
  tab.finger_move(css("#mat"), 315.0, -36.0)
  tab.finger_up()
  expect moves(tab) == ["1: F → D"]
}

test "a letter is pressed just when the pointer stays on it, and Escape doesn't come first" {
  set_time_limit(120s)
  tab = open_game()
  tab.resize(each(360, 1280), 800)

  // F can be folded to the right, and G can't.
  (letter, x) = each(("F", 500.0), ("G", 600.0))
  for (farthest, last, is_escaped, is_press) in [
    (0.0, 0.0, false, true),
    (6.0, 6.0, false, true),
    (30.0, 30.0, false, false),
    (30.0, 0.0, false, false),
    (30.0, 30.0, true, false),
    (0.0, 0.0, true, false),
  ] {
    units_per_pixel = 740.0 / tab.bounding_box(css("#grip")).width
    pull_across(tab, x, x + farthest * units_per_pixel, y: -36.0)
    tab.point_at(css("#mat"), x + last * units_per_pixel, -36.0)
    if is_escaped { tab.press("escape") }
    tab.pointer_up()
    expect tab.texts(css(".pin[aria-pressed=true]")).join("") == if is_press { letter } else { "" }
    for key in ["escape", "c"] { tab.press(key) }
  }
}

test "on a phone, the part of a letter that's nearest the paper can be tapped" {
  tab = open_game()
  tab.resize(360, 740)
  tab.finger_down(css("#mat"), 300.0, -16.0)
  tab.finger_up()
  expect status(tab) == "Beat 1. Now choose the line to lay D on."
}

test "a letter can be pressed on each side, as far out as it's drawn" {
  set_time_limit(120s)
  tab = open_game()
  tab.resize(each(360, 1280), 800)
  for (letter, x, y) in [("A", 0.0, -36.0), ("D", 300.0, -36.0), ("P", -36.0, 0.0)] {
    head = tab.bounding_box(css("[aria-label='Line {letter}'] .head"))
    reach = 0.42 * head.width * 740.0 / tab.bounding_box(css("#grip")).width
    for (right, down) in [(reach, 0.0), (0.0, reach), (-reach, 0.0), (0.0, -reach)] {
      tab.point_at(css("#mat"), x + right, y + down)
      tab.pointer_down()
      tab.pointer_up()
      expect tab.texts(css(".pin[aria-pressed=true]")) == [letter]
      tab.press("escape")
    }
  }
}

test "paper that's barely lifted springs back" {
  tab = open_game()
  pull_across(tab, 500.0, 460.0)
  expect status(tab) == "Beat 1. Keep pulling to fold F onto D."
  tab.pointer_up()
  expect moves(tab) == []
}

test "a second finger doesn't take over, and a touch that's interrupted folds nothing" {
  tab = open_game()
  tab.finger_down(css("#mat"), 500.0, 150.0)
  tab.finger_move(css("#mat"), 300.0, 150.0)
  tab.finger_down(css("#mat"), 100.0, 0.0, finger: 2)
  tab.finger_move(css("#mat"), 100.0, 200.0, finger: 2)
  tab.finger_up(finger: 2)
  expect status(tab) == "Beat 1. Let go to fold F onto D."
  tab.cancel_touch()
  expect moves(tab) == [] and tab.count(css("#mat .back")) == 0
}

// A test can't drag with the right button, but a press that took hold would take it from the
// finger.
test "the right button doesn't take hold of the paper" {
  tab = open_game()
  tab.finger_down(css("#mat"), 500.0, 150.0)
  tab.right_click(css("#grip"))
  tab.finger_move(css("#mat"), 300.0, 150.0)
  expect status(tab) == "Beat 1. Let go to fold F onto D."
}

test "pointing at the paper shows the two lines that a drag could lift, on top of it" {
  tab = open_game()
  tab.point_at(css("#mat"), 310.0, 190.0)
  for line in ["M300.0 -18.0L300.0 412.0", "M-18.0 200.0L712.0 200.0"] {
    expect tab.count(css(".piece ~ .guide[d='{line}']")) == 1
  }
}

test "a drag keeps hold of its line when the page is scrolled" {
  tab = open_game()
  tab.resize(800, 600)
  tab.point_at(css("#mat"), 350.0, 100.0)
  tab.pointer_down()
  tab.point_at(css("#mat"), 350.0, 200.0)
  tab.scroll_by(css("#mat"), 0.0, 100.0)
  tab.point_at(css("#mat"), 350.0, 300.0)
  tab.pointer_up()
  expect moves(tab) == ["1: Q → S"]
}

test "a drag lays the line that it took on the line where it's let go, wherever the mat has gone" {
  set_time_limit(120s)
  window = each((1280, 800), (1000, 700), (600, 900))
  tab = open_game()
  for (start, end, made) in [
    ((500.0, 150.0), (300.0, 150.0), "F → D"),
    ((100.0, -36.0), (700.0, -36.0), "B → H"),
    ((350.0, 400.0), (350.0, 0.0), "T → P"),
    ((-36.0, 100.0), (-36.0, 300.0), "Q → S"),
  ] {
    tab.resize(1280, 800)
    tab.point_at(css("#mat"), start.0, start.1)
    tab.pointer_down()
    tab.point_at(css("#mat"), (start.0 + end.0) / 2.0, (start.1 + end.1) / 2.0)
    tab.resize(window.0, window.1)
    tab.point_at(css("#mat"), end.0, end.1)
    tab.pointer_up()
    expect moves(tab) == ["1: {made}"]
    tab.press("c")
  }
}

test "paper that's pulled over the van is painted after it" {
  tab = open_game()
  pull_across(tab, 400.0, 0.0)
  expect tab.count(css("#mat .van ~ .piece")) == 20
}

test "a van that's driving or alarmed is painted over all the paper" {
  tab = open_plan("Nobridge", "FD . FB")
  tab.click("Start the engine")
  wait(1800ms)
  expect tab.count(css("#mat .van.running")) == 1 and tab.count(css("#mat .van ~ .piece")) == 0
  wait(3s)
  expect tab.count(css("#mat .van.alarmed")) == 1 and tab.count(css("#mat .van ~ .piece")) == 0
}

test "a drag takes the paper as it's already folded" {
  tab = open_plan("Nobridge", "FD")
  select_beat(tab, 2)
  pull_across(tab, 300.0, 700.0)

  // The paper now ends at F. Turning over the pleat's three layers brings up two columns of backs.
  expect status(tab) == "Beat 2. Let go to fold D onto F."
  expect tab.count(css("#mat .back")) == 8
}

test "the van fades only in beats that it never reaches" {
  tab = open_game()
  select_beat(tab, 3)
  expect tab.count(css("#mat .left_behind")) == 0
  select_beat(tab, 4)
  expect tab.count(css("#mat .left_behind")) == 1 and is_van_at(tab, 2, 1)
}

test "a van that's under paper or face down is outlined on top, where its square now lies" {
  set_time_limit(120s)
  (name, plan, beat, x, y) = each(
    ("Drawbridge", ". TP", 3, 1.0, 1.0),
    ("Nobridge", "AC", 2, 1.0, 1.0),
    // A later fold carries the covered square away.
    ("Nobridge", "CA QS", 3, 0.0, 2.0),
    // An unfold turns it over.
    ("Drawbridge", ". PR u", 4, 2.0, 0.0),
    // It's covered after a miss, and at End after a win.
    ("Nobridge", ". . . TP", 5, 2.0, 1.0),
    ("Nobridge", "FD . . . . TP", 7, 4.0, 1.0),
  )

  tab = open_plan(name, plan)
  expect tab.count(css(".van-outline")) == 0
  select_beat(tab, beat)
  expect tab.count(css(".van-outline ~ .piece")) == 0

  (outline, grip) = (tab.bounding_box(css(".van-outline")), tab.bounding_box(css("#grip")))
  square = grip.height / 4.4
  (left, top) = (grip.x + (0.2 + x) * square, grip.y + (0.2 + y) * square)
  expect left < outline.x and outline.x + outline.width < left + square
  expect top < outline.y and outline.y + outline.height < top + square
}

test "the van is outlined as soon as paper is pulled over it" {
  tab = open_game()
  pull_across(tab, 400.0, 250.0)
  expect tab.count(css(".van-outline")) == 0
  tab.point_at(css("#mat"), 40.0, 150.0)
  expect tab.count(css(".van-outline")) == 1
}

test "a run that would cover the van shows the van itself" {
  tab = open_plan("Drawbridge", ". TP")
  run_to_end(tab)
  expect is_van_at(tab, 1, 1) and tab.count(css(".van-outline")) == 0
}
