import test_tabs { css }
import ../helpers { fold, follow_hints, open_game, open_plan, open_town, run_to_end, status }

with test_tabs

test "following the hints earns a gold stamp in every town" {
  set_time_limit(120s)
  number = each(1..=12)
  tab = open_game()
  open_town(tab, number)
  follow_hints(tab)
  run_to_end(tab)
  expect status(tab).starts_with("All delivered!")
  expect tab.texts(css(".perfect")) == ["{number}"]
  expect tab.count(css("#copy .served")) == tab.count(css("#copy .house"))
}

test "solving the one town that's left ends the game" {
  tab = open_game()
  wins = levels[1..].map(level => "\"{level.name}\": 9").join(", ")
  tab.store(:local, "folding-town", `{"fewest_moves": {` + wins + "}}")
  fold(tab, "FD")
  run_to_end(tab)
  expect tab.is_visible("Every town has had its parcels. Thank you, driver!")
}

test "at 340 pixels, the last two stamps are side by side" {
  tab = open_game()
  tab.resize(340, 740)
  stamps = tab.bounding_boxes(css(".stamp"))
  expect stamps[11].x - stamps[10].x < 2.0 * stamps[10].width
}

test "at any width, the stamps are in order and evenly spaced, and each row starts under the first" {
  set_time_limit(120s)
  tab = open_game()
  for width in List.filled_by(15, step => 320 + 5 * step) + [575, 844, 959, 960, 1920] {
    tab.resize(width, 740)

    // The open town's stamp is drawn larger, so this goes by their middles.
    middles = tab.bounding_boxes(css(".stamp"))
      .map(box => (box.x + box.width / 2.0, box.y + box.height / 2.0))
    (left, spacing) = (middles[0].0, middles[1].0 - middles[0].0)
    expect spacing >= 28.0
    for i in 1..middles.size {
      ((x, y), (last_x, last_y)) = (middles[i], middles[i - 1])
      expect y > last_y - 1.0
      expect (x - (if y > last_y + 1.0 { left } else { last_x + spacing })).abs() < 1.0
    }
  }
}

test "H onto D wins gold in Overleaf in any of the first three beats" {
  tab = open_plan("Overleaf", each("HD", ". HD", ". . HD"))
  run_to_end(tab)
  expect tab.texts(css(".perfect")) == ["3"]
}
