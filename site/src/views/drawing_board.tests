import test_tabs { css, wait }
import ../helpers {
  check_town, copy_town, draw_ford, draw_town, fold, open_game, rename, run_to_end,
}

with test_tabs

test "the workshop and its towns fit any window, even with the widest name" {
  set_time_limit(120s)
  tab = open_game()
  draw_town(tab, ["D~~h.....", "........."], 10)
  rename(tab, "W".repeat(24))
  _ = check_town(tab)
  for (button, parts) in [
    (none, ["html", "main", ".easel", ".kit", ".measures"]),
    (some("Play"), ["html", ".workbench", "hgroup"]),
    (some("Workshop"), ["html", "main", "main li"]),
    (some("Share {"W".repeat(24)}"), ["dialog"]),
  ] {
    if button is some(label) { tab.click(label) }
    for width in [320, 390, 703, 704, 959, 960, 1920] {
      tab.resize(width, 740)
      expect parts.filter(part => tab.overflows_horizontally(css(part))) == []
    }
  }
}

test "on a phone, the squares and the brushes share the screen, and are large enough to touch" {
  set_time_limit(120s)
  tab = open_game()
  tab.resize(390, 844)
  copy_town(tab, "Twin Fords")
  for box in tab.bounding_boxes(css(".spot, .swatches input")) {
    expect box.width >= 34.0 and box.y >= 0.0 and box.y + box.height <= 844.0
  }

  // The buttons hold still as they resize the sheet, and Check's answer is in view beside it.
  before = tab.bounding_box("Fewer rows").y - tab.bounding_box(css("main")).y
  tab.click("Fewer rows")
  expect tab.bounding_box("Fewer rows").y - tab.bounding_box(css("main")).y == before
  _ = check_town(tab)
  expect 0.0 <= tab.bounding_box(css("#status")).y <= 780.0
}

test "a long name stays inside the postmark" {
  set_time_limit(120s)
  tab = open_game()
  draw_ford(tab)
  rename(tab, "Upper Wallop-on-the-Wold")
  _ = check_town(tab)
  tab.click("Play")
  fold(tab, "DB")
  run_to_end(tab)
  wait(1s)
  name = tab.bounding_box(css(".postmark text", text: "Upper Wallop-on-the-Wold"))
  expect name.width < tab.bounding_box(css(".ring")).width
}

test "the workshop survives being used at random" {
  set_time_limit(120s)
  tab = open_game()
  copy_town(tab, "Overleaf")
  _ = check_town(tab)
  tab.run_random_steps(60)
}
