// A plan and a stamp stay with the puzzle that they were earned in, and pass to no other.
import test_tabs { BrowserTab, becomes_true, css, wait }
import ../helpers {
  check_town, copy_town, draw_gap, draw_town, edit_town, expect_draft, expect_gold, fold, follow,
  follow_hints, gold_nobridge, listed, map_of, moves, open_game, paint_with, rename, run_to_end,
  share, status, win_gold,
}

with test_tabs

const plan_lost = "Draft. The plan no longer wins at this size, so it's a different puzzle. Undo can take that back."

// The only town in My towns has par 1, an empty plan and no stamp. This leaves the tab playing it.
fn expect_unplayed(tab: BrowserTab, name: Str) {
  expect listed(tab) == ["{name}: Par 1"] and tab.count(css("li .stamp")) == 0
  tab.click("Play {name}")
  expect moves(tab) == []
}

test "a column with which the plan no longer wins makes a draft, and Undo brings everything back" {
  set_time_limit(120s)
  (tab, other) = (open_game(), open_game())
  draw_gap(tab)
  win_gold(tab, "New town", 1, "DB")
  tab.click("More columns")
  expect status(tab) == plan_lost
  expect_draft(other, "New town")
  tab.click("Undo")
  expect_gold(other, "New town", 1, ["1: D → B"])

  tab.click("Redo")
  expect check_town(tab).starts_with("Passed, at par 1.")
  expect_unplayed(other, "New town")
  tab.click("Undo")
  expect_gold(other, "New town", 1, ["1: D → B"])
  tab.click("Redo")
  expect_unplayed(tab, "New town")
  fold(tab, "CE")
  run_to_end(tab)
  expect_gold(tab, "New town", 1, ["1: C → E"])
}

test "at par 2, the plan is tried once the search has found that par holds" {
  set_time_limit(120s)
  tab = open_game()
  draw_town(tab, ["D.._#.", "......"], 3, back: [".....h"])
  expect check_town(tab).starts_with("Passed, at par 2.")
  tab.click("Play")
  follow_hints(tab)
  run_to_end(tab)
  edit_town(tab, "New town")
  tab.click("More columns")
  expect becomes_true(5s, () => not status(tab).starts_with("Checking"))
  expect status(tab) == plan_lost
  tab.click("Undo")
  expect_gold(tab, "New town", 2, ["1: B → D", "2: G → E"])
}

test "par alone decides if the plan is empty, or doesn't win" {
  set_time_limit(120s)
  (tab, other) = (open_game(), open_game())
  draw_gap(tab)
  _ = check_town(tab)
  expect_unplayed(other, "New town")
  if each(false, true) { fold(other, "RP") }
  plan = moves(other)
  tab.click("More columns")
  expect status(tab).starts_with("Passed, at par 1.") and other.is_visible("Line E")
  expect moves(other) == plan
}

test "gold that's won on added paper stays with that size, if its plan wins only there" {
  set_time_limit(120s)
  (tab, other) = (open_game(), open_game())
  draw_gap(tab)
  _ = check_town(tab)
  tab.click("More columns")
  expect_unplayed(other, "New town")
  fold(other, "CE")
  run_to_end(other)
  tab.click("Undo")
  expect_unplayed(other, "New town")
  tab.click("Redo")
  expect_gold(other, "New town", 1, ["1: C → E"])
}

test "a tab that has missed a new size can't save a plan or a win that belongs to the old one" {
  set_time_limit(120s)
  tab = open_game()
  draw_gap(tab)
  _ = check_town(tab)
  tab.click("More columns")
  wider = tab.stored(:local, "folding-town-workshop")
  tab.click("Undo")
  tab.click("Play")
  if each(true, false) {
    tab.store(:local, "folding-town-workshop", wider, is_heard: false)
    fold(tab, "DB")
  } else {
    fold(tab, "DB")
    tab.click("Start the engine")
    tab.store(:local, "folding-town-workshop", wider, is_heard: false)
    wait(10s)
  }

  expect_unplayed(tab, "New town")
}

test "a column is taken away by hand after a reload, and Check gives back the plan and the gold" {
  set_time_limit(120s)
  tab = open_game()
  copy_town(tab, "Dog Ear")
  _ = check_town(tab)
  tab.click("Play")
  for letters in ["RP", "HD"] { fold(tab, letters) }
  run_to_end(tab)
  edit_town(tab, "Dog Ear")
  tab.click("More columns")
  tab.click("My towns")
  wait(5s)
  expect_draft(tab, "Dog Ear")
  tab.reload()
  edit_town(tab, "Dog Ear")
  tab.click("Fewer columns")
  expect check_town(tab).starts_with("Passed, at par 2.")
  expect listed(tab).size == 1 and tab.texts(css(".size"))[0].starts_with("8 by 4")
  expect_gold(tab, "Dog Ear", 2, ["1: R → P", "2: H → D"])
}

test "a plan that's made while par is in doubt comes back, by Undo or by Check" {
  set_time_limit(120s)
  (tab, other) = (open_game(), open_game())
  copy_town(tab, "Dog Ear")
  _ = check_town(tab)
  other.click("Workshop")
  other.click("Play Dog Ear")
  tab.click("More columns")
  for letter in ["R", "P"] { other.click("Line {letter}") }
  expect status(tab).starts_with("Checking par 2") and moves(other) == ["1: R → P"]
  expect becomes_true(5s, () => status(tab).starts_with("Draft."))
  if each(true, false) {
    tab.click("Undo")
  } else {
    tab.click("Fewer columns")
    _ = check_town(tab)
  }

  tab.click("Play")
  expect moves(tab) == ["1: R → P"]
}

test "Check gives the gold back with other scenery or at another size, and forgets it for more fuel" {
  set_time_limit(120s)
  (tab, other) = (open_game(), open_game())
  gold_nobridge(tab)
  paint_with(tab, "Lower street", "front-6-3")
  expect_draft(tab, "Nobridge")
  tab.reload()
  edit_town(tab, "Nobridge")
  paint_with(tab, "Sheep", "front-6-3")
  expect_draft(other, "Nobridge")
  _ = check_town(tab)
  expect_gold(other, "Nobridge", 1, ["3: F → D"])

  tab.click("Fewer rows")
  expect_draft(other, "Nobridge")
  _ = check_town(tab)
  expect other.texts(css(".size")) == ["7 by 3 · 6 beats"]
  expect_gold(other, "Nobridge", 1, ["3: F → D"])

  for button in ["More beats of fuel", "Fewer beats of fuel"] {
    tab.click(button)
    _ = check_town(tab)
    expect_unplayed(other, "Nobridge")
  }

  for _ in 0..2 { tab.click("Undo") }
  expect_gold(other, "Nobridge", 1, ["3: F → D"])
}

test "neither a copy of a draft nor a link remembers its plan or its gold" {
  set_time_limit(120s)
  tab = open_game()
  gold_nobridge(tab)
  link = share(tab, "Share")
  paint_with(tab, "Lower street", "front-6-3")
  tab.click("My towns")
  tab.click("Copy Nobridge")
  rename(tab, "Twin")
  for name in ["Twin", "Nobridge"] {
    edit_town(tab, name)
    paint_with(tab, "Woods", "front-6-3")
    _ = check_town(tab)
  }

  expect listed(tab) == ["Twin: Par 1", "Nobridge: Par 1"] and tab.count(css("li .stamp")) == 1
  expect tab.count(css("li:nth-child(2) .perfect")) == 1
  tab.click("Play Twin")
  expect moves(tab) == []
  tab.click("Workshop")
  tab.click("Play Nobridge")
  expect moves(tab) == ["3: F → D"]

  edit_town(tab, "Nobridge")
  paint_with(tab, "Lower street", "front-6-3")
  arrived = follow(link, browser: "tab")
  expect moves(arrived) == [] and listed(arrived)[0] == "Nobridge: Par 1"
  expect arrived.count(css("li .stamp")) == 0
}

test "a hole that's mended with other scenery gives back the plain stamp, and no gold" {
  set_time_limit(120s)
  tab = open_game()
  copy_town(tab, "Nobridge")
  _ = check_town(tab)
  tab.click("Play")
  for letters in ["FD", "TR"] { fold(tab, letters) }
  run_to_end(tab)
  edit_town(tab, "Nobridge")
  paint_with(tab, "Hole", "front-6-3")
  expect status(tab).starts_with("Draft.")
  paint_with(tab, "Water", "front-6-3")
  _ = check_town(tab)
  expect listed(tab) == ["Nobridge: Par 1"]
  expect tab.count(css("li .solved")) == 1 and tab.count(css("li .perfect")) == 0
  tab.click("Play Nobridge")
  expect moves(tab) == ["1: F → D", "2: T → R"]
}

test "a check that's refused forgets nothing" {
  set_time_limit(120s)
  tab = open_game()
  gold_nobridge(tab)
  paint_with(tab, "Meadow", "front-6-1")
  expect check_town(tab) == "The town has no customer."
  paint_with(tab, "Upper customer", "front-6-1")
  expect check_town(tab) == "No plan of five moves or fewer wins."
  paint_with(tab, "Lower customer", "front-6-1")
  _ = check_town(tab)
  expect_gold(tab, "Nobridge", 1, ["3: F → D"])
}

test "a depot that's moved and put back leaves a draft, and Check gives back the gold" {
  set_time_limit(120s)
  tab = open_game()
  gold_nobridge(tab)
  paint_with(tab, "Depot", "front-1-1")
  expect map_of(tab, "front")[1] == "_D_~~_h"
  paint_with(tab, "Depot", "front-0-1")
  expect map_of(tab, "front")[1] == "D__~~_h" and status(tab).starts_with("Draft.")
  _ = check_town(tab)
  expect_gold(tab, "Nobridge", 1, ["3: F → D"])
}

test "a draft remembers a plan that loses, too" {
  set_time_limit(120s)
  tab = open_game()
  copy_town(tab, "Nobridge")
  _ = check_town(tab)
  tab.click("Play")
  fold(tab, "TR")
  edit_town(tab, "Nobridge")
  tab.click("More beats of fuel")
  tab.reload()
  edit_town(tab, "Nobridge")
  tab.click("Fewer beats of fuel")
  _ = check_town(tab)
  expect listed(tab) == ["Nobridge: Par 1"] and tab.count(css("li .stamp")) == 0
  tab.click("Play Nobridge")
  expect moves(tab) == ["1: T → R"]
  run_to_end(tab)
  expect status(tab).starts_with("Missed connection in beat 3.")
}

test "a column that's a loose piece makes a draft at once, and one Undo brings everything back" {
  set_time_limit(120s)
  tab = open_game()
  draw_town(tab, ["D~~h#", "....#"], 3)
  win_gold(tab, "New town", 1, "DB")
  tab.click("More columns")
  expect status(tab).starts_with("Draft.")
  expect check_town(tab).starts_with("The paper is in more than one piece.")
  tab.click("Undo")
  expect_gold(tab, "New town", 1, ["1: D → B"])
}
