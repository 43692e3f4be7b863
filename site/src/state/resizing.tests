import test_tabs { BrowserTab, becomes_true, css, wait }
import ../helpers {
  check_town, copy_town, follow, follow_hints, listed, map_of, moves, open_game, paint_with,
  run_to_end, share, status, town_name,
}

with test_tabs

// The first tab draws a copy of this town, and the second has won gold in it.
fn draw_and_win(name: Str) -> (BrowserTab, BrowserTab) {
  (tab, other) = (open_game(), open_game())
  copy_town(tab, name)
  expect check_town(tab).starts_with("Passed")
  other.click("Workshop")
  other.click("Play {name}")
  follow_hints(other)
  run_to_end(other)
  (tab, other)
}

test "a town of par 3 gains a column with no Check, whatever is done while its par is found" {
  set_time_limit(240s)
  (tab, other) = draw_and_win("Paper Ferry")
  plan = moves(other)
  tab.click("More columns")
  expect status(tab).starts_with("Checking par 3 at this size…") and tab.is_visible(css("progress"))
  expect tab.is_disabled("Play") and not tab.is_visible("Share") and not tab.is_visible("Check")
  expect other.has_text(css("hgroup"), "has been resized") and not other.is_visible("Line J")
  paint_with(tab, "Mill", "front-8-0")
  match each(0..3) {
    0 => for button in ["Undo", "Undo", "Redo", "Redo"] { tab.click(button) }
    1 => tab.close()
    else => for one in [tab, other] { one.reload() }
  }

  expect becomes_true(5s, () => other.is_visible("Line J"))
  expect town_name(other) == "Paper Ferry" and moves(other) == plan
  expect not other.has_text(css("hgroup"), "has been resized") and other.count(css(".toast")) == 0
  expect listed(other) == ["Paper Ferry: Par 3"] and other.count(css("li .perfect")) == 1

  friend = follow(share(other, "Share Paper Ferry"))
  expect listed(friend) == ["Paper Ferry: Par 3"]
  friend.click("Edit Paper Ferry")
  expect map_of(friend, "front")[0] == "Dh####_hm"
}

test "a column that leaves no way to win makes a draft in every tab, until Undo" {
  set_time_limit(120s)
  (tab, other) = draw_and_win("Dog Ear")
  plan = moves(other)
  tab.click("More columns")
  expect becomes_true(5s, () => status(tab).contains("its par no longer holds"))
  expect other.has_text(css(".toast"), "“Dog Ear” was changed or deleted")
  expect listed(other) == ["Dog Ear: Draft"] and other.count(css("li .stamp")) == 0
  tab.click("Undo")
  expect listed(other) == ["Dog Ear: Par 2"] and other.count(css("li .perfect")) == 1
  other.click("Play Dog Ear")
  expect moves(other) == plan
}

test "towns whose pars are in doubt are offered once each is confirmed, and a draft isn't checked" {
  set_time_limit(120s)
  tab = open_game()
  for name in ["Drawbridge", "Paper Ferry"] {
    copy_town(tab, name)
    _ = check_town(tab)
  }

  copy_town(tab, "Nobridge")
  for name in ["Nobridge", "Paper Ferry", "Drawbridge"] {
    tab.click("Workshop")
    tab.click("Edit {name}")
    tab.click("More columns")
  }

  expect listed(tab)[2] == "Drawbridge: Checking par 2…" and not tab.is_visible("Play Drawbridge")
  wait(1s)
  expect listed(tab) == ["Nobridge: Draft", "Paper Ferry: Par 3", "Drawbridge: Par 2"]
  expect tab.is_visible("Play Drawbridge")
}

test "a par that's in doubt isn't confirmed for a street that's painted meanwhile" {
  set_time_limit(120s)
  tab = open_game()
  copy_town(tab, "Paper Ferry")
  _ = check_town(tab)
  tab.click("More columns")
  paint_with(tab, "Lower street", "front-8-0")
  wait(1m)
  expect status(tab).starts_with("Draft. Choose")
  tab.click("Undo")
  expect becomes_true(5s, () => status(tab).starts_with("Passed, at par 3."))
}
