import test_tabs { BrowserTab, css, open_blank_tab, wait }
import ../helpers {
  budget, check_town, draw_ford, draw_town, fold, follow_hints, listed, moves, open_game, open_plan,
  open_town, paint_with, rename, run_to_end, select_beat, status, town_name,
}

with test_tabs

// The stamps that My towns shows.
fn own_stamps(tab: BrowserTab) -> (Int, Int) {
  tab.click("Workshop")
  (tab.count(css("li .solved")), tab.count(css("li .perfect")))
}

// Opens a town for play that D onto B wins.
fn play_ford(tab: BrowserTab, name: Str) {
  draw_ford(tab)
  rename(tab, name)
  expect check_town(tab).starts_with("Passed, at par 1.")
  tab.click("Play")
}

test "a town is drawn, checked and won, loses it all to less fuel, and gets it back by Undo" {
  set_time_limit(120s)
  (tab, other) = (open_game(), open_game())
  draw_town(tab, ["D__h~~h", "......."], 4)
  expect check_town(tab).starts_with("Passed, at par 1.")
  tab.click("Play")
  expect tab.count(css(".slot small")) == 4 and budget(tab) == "0 of 3 moves · par 1"
  select_beat(tab, 2)
  fold(tab, "GE")
  run_to_end(tab)
  expect tab.count(css(".postmark.gold")) == 1 and not tab.is_visible("Next town")
  tab.click("Go to the workshop")
  expect listed(tab) == ["New town: Par 1"] and own_stamps(tab) == (0, 1)

  tab.click("Edit New town")
  tab.click("Fewer beats of fuel")
  expect status(tab).starts_with("Draft.") and not tab.is_visible("Play")
  expect listed(other) == ["New town: Draft"] and own_stamps(other) == (0, 0)
  tab.click("Undo")
  expect listed(other) == ["New town: Par 1"] and own_stamps(other) == (0, 1)
  other.click("Play New town")
  expect moves(other) == ["2: G → E"]

  tab.click("Fewer beats of fuel")
  expect check_town(tab).starts_with("Passed, at par 2.") and own_stamps(other) == (0, 0)
  tab.click("Play")
  expect tab.count(css(".slot small")) == 3 and budget(tab) == "0 of 4 moves · par 2"
  follow_hints(tab)
  run_to_end(tab)
  expect status(tab) == "All delivered! You played 2 moves, and nobody could use fewer."
  expect tab.count(css("nav .unsolved")) == 12
}

test "a flap brings a customer over from the back, unless they're in the wrong lane" {
  set_time_limit(120s)
  tab = open_game()
  draw_town(tab, ["##..", "D_..", "...."], 3, back: ["##H."])
  expect check_town(tab).starts_with("Passed, at par 1.")
  tab.click("Play")
  select_beat(tab, each(1, 2))
  fold(tab, "PR")
  run_to_end(tab)
  expect status(tab).starts_with("All delivered!")

  tab.click("Workshop")
  tab.click("Edit New town")
  paint_with(tab, "Lower customer", "back-2-0")
  expect check_town(tab) == "No plan of five moves or fewer wins."
  expect not tab.is_visible("Play") and not tab.is_visible("Share")
  expect listed(tab) == ["New town: Draft"]
  expect not tab.is_visible("Play New town") and not tab.is_visible("Share New town")
}

test "a second Nobridge is renamed and deleted, and the first keeps its plan and its gold" {
  set_time_limit(120s)
  tab = open_plan("Nobridge", ". . FD")
  run_to_end(tab)
  play_ford(tab, "Nobridge")
  expect budget(tab) == "0 of 3 moves · par 1" and own_stamps(tab) == (0, 0)
  tab.click("Play Nobridge")
  fold(tab, "DB")
  run_to_end(tab)

  other = open_game()
  tab.click("Workshop")
  tab.click("Edit Nobridge")
  rename(tab, "Ford")
  expect listed(tab) == ["Ford: Par 1"] and own_stamps(tab) == (0, 1)
  expect town_name(other) == "Ford" and moves(other) == ["1: D → B"]

  other.click("Start the engine")
  tab.click("Delete Ford")
  tab.click(css("dialog .danger"))
  expect other.has_text(css(".toast"), "“Ford” was changed or deleted")
  wait(10s)
  expect status(other).starts_with("Beat 1.")
  tab.click("Back to town")
  for one in [tab, other, open_game()] {
    expect town_name(one) == "Nobridge" and moves(one) == ["3: F → D"]
    expect one.is_visible("Town 1: Nobridge, solved at par") and listed(one) == []
  }
}

test "a reload returns to a town from the workshop, with its plan, until another is opened" {
  tab = open_game()
  play_ford(tab, "Twin Fords")
  fold(tab, "DB")
  tab.reload()
  expect moves(tab) == ["1: D → B"] and tab.count(css("nav [aria-current=true]")) == 0
  open_town(tab, 2)
  tab.reload()
  expect moves(tab) == [] and budget(tab) == "0 of 4 moves · par 2"
}

test "a copy starts as a draft, and a win over par earns the plain stamp" {
  tab = open_game()
  draw_town(tab, ["D~~hh", ".....", "....."], 3)
  rename(tab, "Ford")
  expect check_town(tab).starts_with("Passed, at par 1.")
  tab.click("Play")
  for letters in ["DB", "SQ"] { fold(tab, letters) }
  run_to_end(tab)
  expect own_stamps(tab) == (1, 0)
  tab.click("Copy Ford")
  expect listed(tab) == ["Ford: Draft", "Ford: Par 1"] and own_stamps(tab) == (1, 0)
}

test "undoing a new name keeps what another tab has won since" {
  (tab, other) = (open_game(), open_game())
  draw_ford(tab)
  rename(tab, "Ford")
  _ = check_town(tab)
  other.click("Workshop")
  other.click("Play Ford")
  fold(other, "DB")
  run_to_end(other)
  tab.click("Undo")
  expect town_name(other) == "New town" and moves(other) == ["1: D → B"]
  expect own_stamps(tab) == (0, 1)
}

test "a tab that has missed a change can't save its win on the new drawing, or bring a town back" {
  tab = open_game()
  play_ford(tab, "Ford")
  fold(tab, "DB")
  tab.click("Start the engine")
  before = tab.stored(:local, "folding-town-workshop") else panic("the town is saved")
  changed = each(before.replace(`"fuel":3`, `"fuel":4`), `{"towns":{}}`)
  tab.store(:local, "folding-town-workshop", changed, is_heard: false)
  wait(10s)
  expect not (tab.stored(:local, "folding-town-workshop") else "").contains("fewest_moves")
  expect town_name(tab) == "Nobridge" and listed(tab).all(card => card == "Ford: Draft")
}

test "plans and stamps from before the workshop are left as they were" {
  tab = open_blank_tab()
  kept = `"plans":{"Nobridge":". . FD . . ."},"fewest_moves":{"Nobridge":2}}`
  tab.store(:local, "folding-town", `{"open_town":"Overleaf",` + kept)
  tab.visit("/")
  tab.set_frame_rate(10)
  play_ford(tab, "Nobridge")
  fold(tab, "DB")
  run_to_end(tab)
  expect (tab.stored(:local, "folding-town") else "").ends_with(kept)
}
