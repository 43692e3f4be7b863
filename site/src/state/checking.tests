import test_tabs { BrowserTab, becomes_true, css, wait }
import ../helpers {
  check_town, copy_town, draw_town, listed, map_of, open_game, paint_with, rename, set_measure,
  status,
}
import ../rules/levels { levels }

with test_tabs

const no_way = "No plan of five moves or fewer wins."

fn passes_at(tab: BrowserTab, par: Int) -> Bool {
  check_town(tab).starts_with("Passed, at par {par}.")
}

test "copies of the twelve check at their own pars" {
  set_time_limit(120s)
  tab = open_game()
  for i, par in [1, 2, 1, 2, 1, 3, 2, 2, 3, 4, 4, 5] {
    copy_town(tab, levels[i].name)
    expect passes_at(tab, par)
  }

  expect listed(tab)[..2] == ["Pocket Borough: Par 5", "Longway Round: Par 4"]
}

test "less fuel takes Drawbridge to par 4, and Land's End past five moves" {
  set_time_limit(120s)
  tab = open_game()
  for (name, fuel, par) in [("Drawbridge", 7, 2), ("Drawbridge", 6, 4), ("Land's End", 8, 5)] {
    copy_town(tab, name)
    set_measure(tab, "Beats of fuel", fuel)
    expect passes_at(tab, par)
  }

  set_measure(tab, "Beats of fuel", 6)
  expect check_town(tab) == no_way
  expect listed(tab) == ["Land's End: Draft", "Drawbridge: Par 4", "Drawbridge: Par 2"]
}

test "a town that needs no fold, or has no customer, is refused" {
  tab = open_game()
  draw_town(tab, ["D____h", "......"], 5)
  expect check_town(tab).starts_with("The town needs no fold")
  tab.click("Fewer beats of fuel")
  expect status(tab).starts_with("Draft.") and passes_at(tab, 1)
  tab.click("Fewer columns")
  expect check_town(tab) == "The town has no customer."
}

test "a town in two pieces, or with no name, is refused though it could be won" {
  tab = open_game()
  draw_town(tab, ["##.", "D_#", "..."], 3, back: ["##H", "..#", "..."])
  expect check_town(tab).starts_with("The paper is in more than one piece.")
  paint_with(tab, "Meadow", "front-2-1")
  rename(tab, "  ")
  expect check_town(tab) == "The town has no name." and listed(tab) == ["Unnamed town: Draft"]
}

test "a town that has passed keeps its par when it's renamed, and can't be left without a name" {
  tab = open_game()
  copy_town(tab, "Nobridge")
  for name in ["", "Ford"] { rename(tab, name) }
  expect passes_at(tab, 1)
  rename(tab, "Weir")
  tab.press("backspace")
  for _ in 0..3 { tab.press("backspace") }
  expect status(tab) == "A town that has passed can't have a blank name. It's still “Weir”."
  tab.click("Undo")
  expect tab.value("Name") == "Ford" and status(tab).starts_with("Passed, at par 1.")
  tab.click("Undo")
  expect tab.value("Name") == "Ford" and status(tab).contains("can't have a blank name")
  expect listed(tab) == ["Ford: Par 1"]
}

test "a check is abandoned by Stop, by any edit from any tab, and by leaving" {
  (tab, other) = (open_game(), open_game())
  copy_town(tab, "Pocket Borough")
  paint_with(tab, "Water", "front-0-0")
  other.click("Workshop")
  other.click("Edit Pocket Borough")
  tab.click("Check")
  expect tab.is_visible(css("progress"))
  match each(0..6) {
    0 => tab.click("Stop")
    1 => tab.click(css("#at-back-0-0"))
    2 => tab.type("Name", "P")
    3 => tab.click("Undo")
    4 => other.click("More beats of fuel")
    else => tab.click("My towns")
  }

  expect tab.count(css("progress")) == 0
  wait(10s)
  expect listed(tab)[0].ends_with(": Draft")
}

test "a long check shows its progress, and no result comes for a drawing that has changed" {
  set_time_limit(120s)
  tab = open_game()
  streets = "_________"
  draw_town(tab, ["D________", streets, streets, "________H"], 10, back: List.filled(4, streets))
  tab.click("Check")
  expect becomes_true(1s, () => tab.has_text(css(".headway"), "Trying plans of 3 moves…"))
  early = tab.attribute(css("progress"), "value")
  wait(50ms)
  expect tab.attribute(css("progress"), "value") != early
  tab.click("Stop")
  expect status(tab) == "The check was stopped, so the town is still a draft."

  tab.click("Check")
  wait(100ms)
  paint_with(tab, "Water", "back-0-3")
  wait(10m)
  expect status(tab).starts_with("Draft.")
  tab.reload()
  expect listed(tab) == ["New town: Draft"]
  tab.click("Edit New town")
  expect map_of(tab, "back")[3] == "~________"
}
