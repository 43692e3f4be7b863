import test_tabs { css, open_blank_tab, open_tab, wait }
import ../helpers {
  budget, fold, is_van_at, moves, open_game, open_plan, open_town, run_to_end, select_beat, status,
  town_name,
}

with test_tabs

test "the open town, its plan and the stamps outlast a reload" {
  tab = open_game()
  fold(tab, "FD")
  expect tab.count(css(".perfect")) == 0
  run_to_end(tab)
  tab.click("Next town")
  fold(tab, "EC")
  tab.reload()
  expect town_name(tab) == "Twin Fords" and moves(tab) == ["1: E → C"]
  tab.click("Town 1: Nobridge, solved at par")
  expect moves(tab) == ["1: F → D"]
}

test "a stamp goes by the best run" {
  set_time_limit(120s)
  tab = open_game()
  for letters in ["FD", "TR"] { fold(tab, letters) }
  run_to_end(tab)
  expect tab.is_visible("Town 1: Nobridge, solved")
  expect tab.count(css(".postmark")) == 1 and tab.count(css(".postmark.gold")) == 0
  tab.click("Remove the move in beat 2")
  run_to_end(tab)
  expect tab.count(css(".postmark.gold")) == 1
  select_beat(tab, 2)
  fold(tab, "TR")
  run_to_end(tab)
  expect status(tab) == "All delivered! You played 2 moves, but it can be done in 1."
  expect tab.is_visible("Town 1: Nobridge, solved at par")
}

test "leaving a town during a run wins neither town" {
  tab = open_game()
  fold(tab, "FD")
  tab.click("Start the engine")
  wait(2s)
  open_town(tab, 5)
  wait(5s)
  expect tab.count(css(".unsolved")) == 12 and status(tab).starts_with("Beat 1.")
  expect is_van_at(tab, 0, 0)
}

test "two tabs keep each other's work" {
  (first, second) = (open_game(), open_game())
  open_town(second, 2)
  fold(first, "FD")
  fold(second, "EC")
  third = open_tab("/")
  expect moves(third) == ["1: E → C"]
  open_town(third, 1)
  expect moves(third) == ["1: F → D"]
}

test "a saved plan that's been tampered with still keeps to the limit" {
  tab = open_game()
  tab.store(:local, "folding-town", `{"open_town": "Oz", "plans": {"Nobridge": "KA ?? u u u"}}`)
  tab.reload()
  expect moves(tab) == ["1: K → A", "3: Unfold", "4: Unfold"]
  run_to_end(tab)
  expect status(tab).starts_with("The paper jammed in beat 1.")
}

test "a move after the beat of the last delivery counts toward the limit, but not against par" {
  set_time_limit(120s)
  tab = open_plan("Nobridge", each(". . FD . . TR", ". . FD . TR", "FD . . . . u"))
  run_to_end(tab)
  expect status(tab)
    == "All delivered! You played 1 move, and nobody could use fewer. 1 move wasn't played."
  expect tab.is_visible("Town 1: Nobridge, solved at par") and tab.count(css(".postmark.gold")) == 1
  expect budget(tab) == "2 of 3 moves · par 1"
}

test "a move in the beat of the last delivery counts against par" {
  tab = open_plan("Nobridge", ". . FD TR")
  run_to_end(tab)
  expect status(tab) == "All delivered! You played 2 moves, but it can be done in 1."
  expect tab.is_visible("Town 1: Nobridge, solved") and tab.count(css(".postmark.gold")) == 0
}

test "plans and stamps from when every move counted are kept, and a new run can better them" {
  tab = open_blank_tab()
  plans = `"plans":{"Nobridge":". . FD . . TR","Overleaf":". . HD . . ."}`
  stamps = `"fewest_moves":{"Nobridge":2,"Overleaf":1}`
  tab.store(:local, "folding-town", `{"open_town":"Overleaf",` + "{plans},{stamps}" + "}")
  tab.visit("/")
  tab.set_frame_rate(10)
  expect moves(tab) == ["3: H → D"] and tab.is_visible("Town 3: Overleaf, solved at par")
  tab.click("Town 1: Nobridge, solved")
  expect moves(tab) == ["3: F → D", "6: T → R"]
  run_to_end(tab)
  expect tab.texts(css(".perfect")) == ["1", "3"]
}

test "an edit in a tab that was left open keeps the plan that another tab has made" {
  (first, second) = (open_game(), open_game())
  for letters in ["FD", "TR"] { fold(second, letters) }
  select_beat(first, 5)
  fold(first, "AC")
  second.reload()
  expect moves(second) == ["1: F → D", "2: T → R", "5: A → C"]
}

test "Undo doesn't erase what another tab has planned since" {
  (first, second) = (open_game(), open_game())
  fold(first, "FD")
  second.reload()
  select_beat(second, 2)
  fold(second, "TR")
  first.press("ctrl+z")
  second.reload()
  expect moves(second) == ["1: F → D", "2: T → R"]
}

test "another tab's edit stops a run only if it's in the same town" {
  (town, verdict, stamps) = each((1, "Beat 1.", 0), (2, "All delivered!", 1))
  (first, second) = (open_plan("Nobridge", ". . FD"), open_game())
  open_town(second, town)
  first.click("Start the engine")
  fold(second, "TR")
  wait(5s)
  expect status(first).starts_with(verdict) and first.count(css(".solved, .perfect")) == stamps
}

test "with no room to save, plans and Undo last as long as the tab, and the page says so" {
  tab = open_plan("Nobridge", ". . FD")
  tab.set_storage_full(true)
  fold(tab, "TR")
  tab.hide()
  tab.show()
  expect tab.is_enabled("Undo") and tab.is_visible("Your changes couldn't be saved on this device.")
  for town in [2, 1] { open_town(tab, town) }
  expect moves(tab) == ["1: T → R", "3: F → D"]
}

test "with saved progress that can't be read, the game starts afresh and saves again" {
  tab = open_game()
  tab.store(:local, "folding-town", each(`{"plans": {"Nobr`, `{"plans": 7}`))
  tab.reload()
  fold(tab, "FD")
  tab.reload()
  expect moves(tab) == ["1: F → D"]
}
