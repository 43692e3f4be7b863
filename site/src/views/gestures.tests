// The paper is painted or folded only by a click, a tap, a key, or a drag of the held mouse or one
// finger.
import test_tabs { BrowserTab, css, role, wait }
import ../helpers {
  blank_sheet, check_town, copy_town, expect_gold, gold_nobridge, listed, map_of, moves, open_game,
  open_phone, status,
}

with test_tabs

const nobridge: List<Text> = ["tcm~~ft", "D__~~_h", "fs.~~kc", "tt.~~.t"]

fn expect_untouched(tab: BrowserTab) {
  expect tab.is_disabled("Undo") and map_of(tab, "front") == nobridge
}

test "a double click on Edit opens a gold town as it was" {
  set_time_limit(120s)
  tab = open_game()
  gold_nobridge(tab)
  blank_sheet(tab)
  tab.click("My towns")
  button = tab.bounding_box("Edit Nobridge")
  tab.double_click("Edit Nobridge")
  expect button.overlaps(tab.bounding_box(css("#at-front-6-3")))
  expect_untouched(tab)
  expect status(tab).starts_with("Passed, at par 1.")
  expect listed(tab) == ["New town: Draft", "Nobridge: Par 1"]
    and tab.count(css("li .perfect")) == 1
}

test "a double click on Copy makes one copy, just like its original" {
  set_time_limit(120s)
  tab = open_game()
  copy_town(tab, "Nobridge")
  tab.click("My towns")
  button = tab.bounding_box("Copy Nobridge")
  tab.double_click("Copy Nobridge")
  expect tab.bounding_boxes(css(".spot")).any(square => square.overlaps(button))
  expect_untouched(tab)
  expect listed(tab).size == 2
}

test "two quick clicks on squares paint both, and so does a double click on one" {
  set_time_limit(120s)
  tab = open_game()
  blank_sheet(tab)
  for x in 1..=2 { tab.click(css("#at-front-{x}-0")) }
  tab.double_click(css("#at-front-4-0"))
  expect map_of(tab, "front")[0] == "D__._.."
}

fn press_twice(tab: BrowserTab, target: Str, by_finger: Bool) {
  if not by_finger { return tab.double_click(target) }
  box = tab.bounding_box(target)
  tab.tap(target)
  tab.finger_down(css("html"), box.x + box.width / 2.0, box.y + box.height / 2.0)
  tab.finger_up()
}

test "pressing twice on whatever opens or uncovers a drawing paints nothing, in any window" {
  set_time_limit(240s)
  (width, height, by_finger) = each((1024, 768, false), (1440, 900, false), (1024, 768, true))
  tab = open_game()
  tab.resize(width, height)
  copy_town(tab, "Nobridge")
  _ = check_town(tab)

  // A square that was clicked a moment ago doesn't make the next double click its own.
  tab.click("Depot")
  tab.click(css("#at-front-0-1"))
  tab.click("Hole")
  var squares_hit = 0
  for (opener, target) in [
    ("Share", "Close"),
    ("How to play", "Back to the workshop"),
    ("My towns", "Edit Nobridge"),
    ("My towns", "Copy Nobridge"),
    ("My towns", css("li:nth-child(2) [aria-label^=Edit]")),
    ("My towns", css("li:nth-child(2) [aria-label^=Copy]")),
    ("My towns", role(:menuitem, "Nobridge")),
    ("My towns", "Blank sheet"),
  ] {
    wait(1s)
    tab.click(opener)
    if target == role(:menuitem, "Nobridge") { tab.click("Copy a town") }
    button = tab.bounding_box(target)
    press_twice(tab, target, by_finger)
    expect tab.is_disabled("Undo") and tab.count(css(".spot.hole")) == 0
    if tab.bounding_boxes(css(".spot")).any(square => square.overlaps(button)) { squares_hit += 1 }
  }

  expect squares_hit > 0 and listed(tab).size == 5
}

const canvas = css("#canvas")
const mat = css("#mat")

test "a pinch on a gold town's drawing paints nothing" {
  set_time_limit(120s)
  tab = open_phone()
  gold_nobridge(tab)
  tab.finger_down(canvas, 250.0, 250.0)
  tab.finger_down(canvas, 450.0, 250.0, finger: 2)
  tab.finger_move(canvas, 650.0, 250.0, finger: 2)
  tab.finger_move(canvas, 50.0, 250.0)
  for finger in [1, 2] { tab.finger_up(finger: finger) }
  expect_untouched(tab)
  expect_gold(tab, "Nobridge", 1, ["3: F → D"])
}

test "a finger's paint stays, and its stroke ends when a second finger lands anywhere" {
  set_time_limit(120s)
  tab = open_phone()
  blank_sheet(tab)
  tab.finger_down(canvas, 50.0, 150.0)
  tab.finger_move(canvas, 250.0, 150.0)
  tab.finger_down(each(css("#at-front-5-3"), css("h1")), 5.0, 5.0, finger: 2)
  tab.finger_up(finger: 2)
  tab.finger_move(canvas, 550.0, 150.0)
  tab.finger_up()
  expect map_of(tab, "front") == ["D......", "___....", ".......", "......."]
}

test "a pinch on the mat folds nothing" {
  set_time_limit(120s)
  tab = open_phone()
  tab.finger_down(mat, 200.0, 250.0)
  tab.finger_down(mat, 400.0, 250.0, finger: 2)
  tab.finger_move(mat, 600.0, 250.0, finger: 2)
  for finger in [1, 2] { tab.finger_up(finger: finger) }
  expect moves(tab) == []
}

test "paper that one finger has pulled springs back if it moves on after a second has landed" {
  set_time_limit(120s)
  tab = open_phone()
  tab.finger_down(mat, 500.0, 150.0)
  tab.finger_move(mat, 330.0, 150.0)
  expect status(tab) == "Beat 1. Let go to fold F onto D."
  tab.finger_down(mat, 100.0, 350.0, finger: 2)
  tab.finger_move(mat, 310.0, 150.0)
  expect status(tab).starts_with("Beat 1. Drag the paper")
  for finger in [1, 2] { tab.finger_up(finger: finger) }
  expect moves(tab) == []
}

test "the mouse stops painting when it's let go, even if Undo has taken its square away" {
  set_time_limit(120s)
  tab = open_game()
  copy_town(tab, "Nobridge")
  for button in ["Sheep", "More columns"] { tab.click(button) }
  tab.point_at(canvas, 750.0, 50.0)
  tab.pointer_down()
  for _ in 0..2 { tab.press("ctrl+z") }
  tab.point_at(css(".kit"), 10.0, 10.0)
  tab.pointer_up()
  tab.point_at(canvas, 150.0, 150.0)
  expect_untouched(tab)
}

data Finger { target: Text, x: F64, y: F64, to_x: F64 }

// Each step is a finger's number, and whether it slides sideways or lifts.
const pinches: List<List<(Int, Bool)>> = [
  [(1, true), (2, true), (1, false), (2, false)],
  [(2, true), (1, true), (2, false), (1, false)],
  [(2, false), (1, true), (1, false)],
  [(1, false), (2, true), (2, false)],
  [(1, false), (2, false)],
]

test "two fingers change nothing, wherever they land and whichever moves or lifts first" {
  set_time_limit(240s)
  tab = open_phone()
  paper = each(canvas, mat)
  if paper == canvas { copy_town(tab, "Nobridge") }
  left = Finger { target: paper, x: 200.0, y: 250.0, to_x: 0.0 }
  right = Finger { target: paper, x: 400.0, y: 250.0, to_x: 600.0 }

  // One may miss the paper, and land on the title or the edge of the page.
  title = Finger { target: css("h1"), x: 9.0, y: 9.0, to_x: 90.0 }
  edge = Finger { target: css("html"), x: 2.0, y: 30.0, to_x: 90.0 }
  for fingers in [[left, right], [right, left], [right, title], [edge, right]] {
    for pinch in pinches {
      for i, one in fingers { tab.finger_down(one.target, one.x, one.y, finger: i + 1) }
      for (finger, slides) in pinch {
        Finger { target, y, to_x, .. } = fingers[finger - 1]
        if slides {
          tab.finger_move(target, to_x, y, finger: finger)
        } else {
          tab.finger_up(finger: finger)
        }
      }

      expect tab.is_disabled("Undo")
    }
  }

  // One finger still does.
  tab.finger_down(paper, 400.0, 250.0)
  tab.finger_move(paper, 600.0, 250.0)
  tab.finger_up()
  expect tab.is_enabled("Undo")
}
