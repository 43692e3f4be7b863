import test_tabs { css }
import ../helpers { blank_sheet, copy_town, map_of, open_game, open_phone, paint_with, status }

with test_tabs

const meadow = "......."

test "a copy shows both sides of its town, lettered as the flat copy is" {
  tab = open_game()
  tab.click("Town 4: Drawbridge")
  letters = tab.texts(css("#copy text"))
  copy_town(tab, "Drawbridge")
  expect map_of(tab, "front") == ["##t##fc#", "D_~__h_h", "cs~kc.tt", "tf~.f##t"]
  expect map_of(tab, "back") == ["##H##st#", "t..f..t.", ".t_..m..", "..^t.##."]
  expect tab.texts(css("#canvas text")).sorted() == letters.sorted()
  expect tab.count(css("#canvas .square")) == 50 and tab.count(css("#canvas .house")) == 3
}

test "every brush paints what it's called, on the side that's pressed" {
  tab = open_game()
  blank_sheet(tab)
  front = ["Lower street", "Upper street", "Lower customer", "Upper customer", "Water", "Hole"]
  back = ["Woods", "Cottages", "Field", "Mill", "Chapel", "Sheep"]
  for x in 0..6 {
    paint_with(tab, front[x], "front-{x}-1")
    paint_with(tab, back[x], "back-{x}-2")
  }

  expect map_of(tab, "front") == ["D......", "_^hH~#.", meadow, meadow]
  expect map_of(tab, "back") == [meadow, ".....#.", "tcfmks.", meadow]
}

test "the depot moves, and says why it can't be painted over, holed or put on the back" {
  tab = open_game()
  blank_sheet(tab)
  paint_with(tab, "Depot", "front-2-0")
  for (brush, square, reason) in [
    ("Water", "front-2-0", "The depot can't be painted over."),
    ("Hole", "back-2-0", "A hole goes through both sides"),
    ("Depot", "back-3-0", "The depot has to be on the front."),
  ] {
    paint_with(tab, brush, square)
    expect status(tab).starts_with(reason)
  }

  expect map_of(tab, "front")[0] == "_.D...." and map_of(tab, "back")[0] == meadow
  tab.click("Undo")
  expect map_of(tab, "front")[0] == "D......" and tab.is_disabled("Undo")
}

test "Undo and Redo last until the drawing is left" {
  tab = open_game()
  blank_sheet(tab)
  for x in 1..=3 { paint_with(tab, "Lower street", "front-{x}-0") }
  for key in ["ctrl+z", "ctrl+z", "ctrl+shift+z"] { tab.press(key) }
  expect map_of(tab, "front")[0] == "D__...." and tab.is_enabled("Redo")
  paint_with(tab, "Water", "front-4-0")
  expect tab.is_disabled("Redo")
  tab.click("My towns")
  tab.click("Edit New town")
  expect map_of(tab, "front")[0] == "D__.~.." and tab.is_disabled("Undo")
}

test "the arrows go over both sides, and Enter or Space paints" {
  tab = open_game()
  blank_sheet(tab)
  tab.focus(css("#at-front-0-0"))
  for key in ["left", "up", "right", "enter", "down", "down", "down", "down", "right", "space"] {
    tab.press(key)
  }

  expect map_of(tab, "front")[0] == "D_....." and map_of(tab, "back")[0] == ".._...."
  expect tab.count(css(".spot[tabindex='0']")) == 1
  expect tab.attribute(css("#at-back-2-0"), "tabindex") == "0"
}

test "a drag paints every square on its way, spares the depot, and is one step for Undo" {
  set_time_limit(120s)
  tab = open_game()
  blank_sheet(tab)
  tab.point_at(css("#canvas"), 550.0, 50.0)
  tab.pointer_down()
  for (x, y) in [(50.0, 50.0), (50.0, 250.0), (-30.0, 250.0), (650.0, 350.0)] {
    tab.point_at(css("#canvas"), x, y)
  }

  tab.pointer_up()
  tab.point_at(css("#canvas"), 350.0, 250.0)
  expect map_of(tab, "front") == ["D_____.", "_......", "_......", "......_"]
  expect status(tab).starts_with("The depot can't be painted over.")
  tab.click("Undo")
  expect map_of(tab, "front") == ["D......", meadow, meadow, meadow] and tab.is_disabled("Undo")
}

test "a finger paints by a tap or along a row, and paints nothing as it scrolls" {
  set_time_limit(120s)
  tab = open_phone(height: 600)
  blank_sheet(tab)
  tab.tap(css("#at-front-6-0"))
  for (y, to_x, to_y) in [(150.0, 450.0, 150.0), (350.0, 150.0, 50.0)] {
    tab.finger_down(css("#canvas"), 150.0, y)
    tab.finger_move(css("#canvas"), to_x, to_y)
    tab.finger_up()
  }

  expect map_of(tab, "front") == ["D....._", ".____..", meadow, meadow]
}
