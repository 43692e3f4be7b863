// The paper is painted or folded only by a click, a tap, a key, or a drag of the held mouse or one
// finger.
import test_tabs { BrowserTab, css }
import ../helpers { blank_sheet, copy_town, listed, map_of, open_game, status, win_gold }

with test_tabs

const nobridge: List<Text> = ["tcm~~ft", "D__~~_h", "fs.~~kc", "tt.~~.t"]

fn expect_untouched(tab: BrowserTab) {
  expect tab.is_disabled("Undo") and map_of(tab, "front") == nobridge
}

test "a double click on Edit opens a gold town as it was" {
  set_time_limit(120s)
  tab = open_game()
  copy_town(tab, "Nobridge")
  win_gold(tab, "Nobridge", 3, "FD")
  blank_sheet(tab)
  tab.click("My towns")
  button = tab.bounding_box("Edit Nobridge")
  tab.double_click("Edit Nobridge")
  expect button.overlaps(tab.bounding_box(css("#at-front-6-3")))
  expect_untouched(tab)
  expect status(tab).starts_with("Passed, at par 1.")
  expect listed(tab) == ["New town: Draft", "Nobridge: Par 1"]
    and tab.count(css("li .perfect")) == 1
}

test "a double click on Copy makes one copy, just like its original" {
  set_time_limit(120s)
  tab = open_game()
  copy_town(tab, "Nobridge")
  tab.click("My towns")
  button = tab.bounding_box("Copy Nobridge")
  tab.double_click("Copy Nobridge")
  expect tab.bounding_boxes(css(".spot")).any(square => square.overlaps(button))
  expect_untouched(tab)
  expect listed(tab).size == 2
}

test "two quick clicks on squares paint both, and so does a double click on one" {
  set_time_limit(120s)
  tab = open_game()
  blank_sheet(tab)
  for x in 1..=2 { tab.click(css("#at-front-{x}-0")) }
  tab.double_click(css("#at-front-4-0"))
  expect map_of(tab, "front")[0] == "D__._.."
}
