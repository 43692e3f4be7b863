// Decorating a town that has passed, as the drawing, My towns, the game and links all see it.
import test_tabs { BrowserTab, becomes_true, css }
import ../helpers {
  check_town, copy_town, draw_ford, draw_town, edit_town, expect_draft, expect_gold, fold, follow,
  gold_nobridge, listed, map_of, moves, open_game, paint_with, run_to_end, select_beat, share,
  status, win_gold,
}

with test_tabs

// Marks that only these pictures have.
const sheep = ".muzzle"
const cottages = "g[transform='translate(66 82)']"
const chapel = ".slate"

// Whether the mat and the flat copy both show this on the front's square at x and y.
fn shows(tab: BrowserTab, picture: Str, x: Int, y: Int) -> Bool {
  place = "{x * 100}.0 {y * 100}.0"
  on_mat = tab.count(css("#mat .piece[transform$=' {place})'] {picture}"))
  expect on_mat == tab.count(css("#copy [transform='translate({place})'] {picture}"))
  on_mat > 0
}

// The first tab draws the ford, and the second has planned its win.
fn draw_and_plan_ford() -> (BrowserTab, BrowserTab) {
  (tab, other) = (open_game(), open_game())
  draw_ford(tab)
  _ = check_town(tab)
  other.click("Workshop")
  other.click("Play New town")
  fold(other, "DB")
  select_beat(other, 1)
  (tab, other)
}

test "scenery on either side leaves a town its par, its plan and its gold" {
  set_time_limit(120s)
  tab = open_game()
  gold_nobridge(tab)
  paint_with(tab, "Sheep", "front-2-2")
  paint_with(tab, "Woods", "back-0-0")
  expect status(tab).starts_with("Passed, at par 1.") and tab.is_visible("Share")
  for _ in 0..2 {
    expect_gold(tab, "Nobridge", 1, ["3: F → D"])
    select_beat(tab, 1)
    expect shows(tab, sheep, 2, 2) and not shows(tab, sheep, 2, 3)
    edit_town(tab, "Nobridge")
    expect map_of(tab, "front")[2] == "fss~~kc" and map_of(tab, "back")[0] == "t......"
    tab.click("My towns")
    expect tab.count(css(".miniature [transform='translate(200.0 200.0)'] {sheep}")) == 2
    tab.reload()
  }
}

test "a tab that's playing shows the new picture, and Undo and Redo keep what it wins" {
  set_time_limit(120s)
  (tab, other) = draw_and_plan_ford()
  paint_with(tab, "Cottages", "front-0-1")
  expect shows(other, cottages, 0, 1) and moves(other) == ["1: D → B"]
  expect other.count(css(".toast")) == 0 and other.is_enabled("Undo")
  run_to_end(other)
  for (button, row) in [("Undo", "...."), ("Redo", "c...")] {
    tab.click(button)
    expect map_of(tab, "front")[1] == row and shows(other, cottages, 0, 1) == (row == "c...")
    expect_gold(other, "New town", 1, ["1: D → B"])
  }
}

test "a run goes on, and earns its gold, while another tab paints scenery" {
  set_time_limit(120s)
  (tab, other) = draw_and_plan_ford()
  other.click("Start the engine")
  paint_with(tab, "Cottages", "front-0-1")
  expect becomes_true(10s, () => other.count(css(".postmark.gold")) == 1)
  expect_gold(tab, "New town", 1, ["1: D → B"])
}

test "each link gives the picture that it was made from" {
  set_time_limit(120s)
  (tab, other) = draw_and_plan_ford()
  run_to_end(other)
  plain = share(tab, "Share")
  other.click("Workshop")
  other.click("Share New town")
  paint_with(tab, "Chapel", "front-3-1")
  pretty = share(tab, "Share")
  expect other.value("Link").ends_with(pretty)
  for (address, browser) in [(plain, "first"), (pretty, "second")] {
    friend = follow(address, browser: browser)
    expect shows(friend, chapel, 3, 1) == (address == pretty)
      and listed(friend) == ["New town: Par 1"]
  }

  maker = follow(pretty, browser: "tab")
  expect shows(maker, chapel, 3, 1)
  expect_gold(maker, "New town", 1, ["1: D → B"])
}

test "a column is added and painted, and removing it makes a draft until Undo" {
  set_time_limit(120s)
  (tab, other) = (open_game(), open_game())
  gold_nobridge(tab)
  tab.click("More columns")
  paint_with(tab, "Mill", "front-7-0")
  expect_gold(other, "Nobridge", 1, ["3: F → D"])
  run_to_end(other)
  expect other.count(css(".postmark.gold")) == 1 and other.is_visible("Line I")
  expect listed(other).size == 1 and other.texts(css(".size")) == ["8 by 4 · 6 beats"]

  tab.click("Fewer columns")
  expect_draft(other, "Nobridge")
  tab.click("Undo")
  expect map_of(tab, "front")[0] == "tcm~~ftm"
  expect_gold(other, "Nobridge", 1, ["3: F → D"])
  tab.click("Redo")
  expect_draft(other, "Nobridge")
}

test "a row and a drag of fields keep the gold, and a street or more fuel makes a draft" {
  set_time_limit(120s)
  (tab, other) = (open_game(), open_game())
  draw_town(tab, ["D__h~~h", "......."], 4)
  win_gold(tab, "New town", 2, "GE")
  tab.click("More rows")
  tab.click("Field")
  tab.drag(css("#at-front-4-0"), css("#at-front-5-0"))
  expect map_of(tab, "front") == ["D__hffh", ".......", "......."]
  expect status(tab)
    == "Passed, at par 1. Decorating keeps that. "
      + "Cutting paper or changing the puzzle, as added paper can, makes it a draft."
  expect_gold(other, "New town", 1, ["2: G → E"])

  paint_with(tab, "Lower street", "front-0-2")
  expect_draft(other, "New town")
  tab.click("Undo")
  expect_gold(other, "New town", 1, ["2: G → E"])
  tab.click("More beats of fuel")
  expect_draft(other, "New town")
}

test "a new size stops another tab's run and its half-made fold, and leaves it its plan" {
  set_time_limit(120s)
  (tab, other) = draw_and_plan_ford()
  other.click("Start the engine")
  tab.click("More columns")
  expect status(other).starts_with("Beat 1.") and moves(other) == ["1: D → B"]
  other.click("Line F")
  expect status(other).contains("the line to lay F on")
  tab.click("Undo")
  expect not status(other).contains("the line to lay") and not other.is_visible("Line F")
  expect moves(other) == ["1: D → B"] and other.count(css(".toast")) == 0
}

test "a column that changes par makes a draft and says why, and Undo brings the gold back" {
  set_time_limit(120s)
  (tab, other) = (open_game(), open_game())
  copy_town(tab, "Overleaf")
  win_gold(tab, "Overleaf", 3, "HD")
  tab.click("More columns")
  expect status(tab)
    == "Draft. At this size the paper makes a different puzzle, so its par no longer holds. "
      + "Undo can take that back."
  expect_draft(other, "Overleaf")
  expect check_town(tab).starts_with("Passed, at par 2.")
  tab.click("Undo")
  expect_gold(other, "Overleaf", 1, ["3: H → D"])
}
