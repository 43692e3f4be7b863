// The paper is painted or folded only by a click, a tap, a key, or a drag of the held mouse or one
// finger.
import test_tabs { BrowserTab, css, role, wait }
import ../helpers {
  blank_sheet, check_town, copy_town, listed, map_of, open_game, status, win_gold,
}

with test_tabs

const nobridge: List<Text> = ["tcm~~ft", "D__~~_h", "fs.~~kc", "tt.~~.t"]

fn expect_untouched(tab: BrowserTab) {
  expect tab.is_disabled("Undo") and map_of(tab, "front") == nobridge
}

test "a double click on Edit opens a gold town as it was" {
  set_time_limit(120s)
  tab = open_game()
  copy_town(tab, "Nobridge")
  win_gold(tab, "Nobridge", 3, "FD")
  blank_sheet(tab)
  tab.click("My towns")
  button = tab.bounding_box("Edit Nobridge")
  tab.double_click("Edit Nobridge")
  expect button.overlaps(tab.bounding_box(css("#at-front-6-3")))
  expect_untouched(tab)
  expect status(tab).starts_with("Passed, at par 1.")
  expect listed(tab) == ["New town: Draft", "Nobridge: Par 1"]
    and tab.count(css("li .perfect")) == 1
}

test "a double click on Copy makes one copy, just like its original" {
  set_time_limit(120s)
  tab = open_game()
  copy_town(tab, "Nobridge")
  tab.click("My towns")
  button = tab.bounding_box("Copy Nobridge")
  tab.double_click("Copy Nobridge")
  expect tab.bounding_boxes(css(".spot")).any(square => square.overlaps(button))
  expect_untouched(tab)
  expect listed(tab).size == 2
}

test "two quick clicks on squares paint both, and so does a double click on one" {
  set_time_limit(120s)
  tab = open_game()
  blank_sheet(tab)
  for x in 1..=2 { tab.click(css("#at-front-{x}-0")) }
  tab.double_click(css("#at-front-4-0"))
  expect map_of(tab, "front")[0] == "D__._.."
}

fn press_twice(tab: BrowserTab, target: Str, by_finger: Bool) {
  if not by_finger { return tab.double_click(target) }
  box = tab.bounding_box(target)
  tab.tap(target)
  tab.finger_down(css("html"), box.x + box.width / 2.0, box.y + box.height / 2.0)
  tab.finger_up()
}

test "pressing twice on whatever opens or uncovers a drawing paints nothing, in any window" {
  set_time_limit(240s)
  (width, height, by_finger) = each((1024, 768, false), (1440, 900, false), (1024, 768, true))
  tab = open_game()
  tab.resize(width, height)
  copy_town(tab, "Nobridge")
  _ = check_town(tab)

  // A square that was clicked a moment ago doesn't make the next double click its own.
  tab.click("Depot")
  tab.click(css("#at-front-0-1"))
  tab.click("Hole")
  var squares_hit = 0
  for (opener, target) in [
    ("Share", "Close"),
    ("How to play", "Back to the workshop"),
    ("My towns", "Edit Nobridge"),
    ("My towns", "Copy Nobridge"),
    ("My towns", css("li:nth-child(2) [aria-label^=Edit]")),
    ("My towns", css("li:nth-child(2) [aria-label^=Copy]")),
    ("My towns", role(:menuitem, "Nobridge")),
    ("My towns", "Blank sheet"),
  ] {
    wait(1s)
    tab.click(opener)
    if target == role(:menuitem, "Nobridge") { tab.click("Copy a town") }
    button = tab.bounding_box(target)
    press_twice(tab, target, by_finger)
    expect tab.is_disabled("Undo") and tab.count(css(".spot.hole")) == 0
    if tab.bounding_boxes(css(".spot")).any(square => square.overlaps(button)) { squares_hit += 1 }
  }

  expect squares_hit > 0 and listed(tab).size == 5
}
