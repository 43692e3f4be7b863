import test_tabs { css, role, wait }
import ../helpers { copy_town, listed, moves, open_game, open_plan, status }

with test_tabs

test "the workshop starts empty, and its drafts outlast a reload and show in another tab" {
  (tab, other) = (open_game(), open_game())
  expect listed(tab) == [] and tab.has_text(css("main"), "You have no towns yet.")
  tab.click("Blank sheet")
  copy_town(tab, "Twin Fords")
  tab.reload()
  expect listed(each(tab, other)) == ["Twin Fords: Draft", "New town: Draft"]
  expect listed(tab).size == 2
    and tab.texts(css(".size")) == ["9 by 4 · 6 beats", "7 by 4 · 6 beats"]
}

test "a town is deleted only after a yes, and its namesake stays" {
  tab = open_game()
  copy_town(tab, "Overleaf")
  tab.click("Workshop")
  tab.click("Copy Overleaf")
  for (answer, left) in [("Cancel", 2), ("Delete", 1)] {
    tab.click("Workshop")
    tab.click(css("li:first-child [data-tip=Delete]"))
    expect tab.has_text(css("dialog"), "Delete “Overleaf”?")
    tab.click(role(:button, answer))
    expect listed(tab) == List.filled(left, "Overleaf: Draft")
  }
}

test "the workshop stops a run, and the game's keys wait until it's left" {
  tab = open_plan("Nobridge", ". . FD")
  tab.click("Start the engine")
  tab.click("Workshop")
  tab.press("c")
  wait(10s)
  tab.click(each("Back to town", "Town 1: Nobridge"))
  expect status(tab).starts_with("Beat 1.") and moves(tab) == ["3: F → D"]
  expect tab.count(css(".unsolved")) == 12
}
