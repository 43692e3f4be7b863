import test_tabs { role }
import ../helpers { open_game, status }

test "the help opens and closes, and the game's keys wait meanwhile" with test_tabs {
  tab = open_game()
  tab.click("How to play")
  expect tab.has_text(role(:dialog), "Streets join only if their ends meet exactly")
  expect tab.has_text(role(:dialog), "Open the Workshop from the header")
  tab.press("s")
  tab.click("Back to town")
  expect tab.count(role(:dialog)) == 0 and status(tab).starts_with("Beat 1.")
}
