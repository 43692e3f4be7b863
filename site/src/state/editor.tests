import test_tabs { css }
import ../helpers {
  blank_sheet, draw_town, listed, map_of, open_game, paint_with, rename, set_measure, status,
}

with test_tabs

test "the size and the fuel stop at their limits" {
  tab = open_game()
  blank_sheet(tab)
  for (label, least, most) in [("Columns", 3, 9), ("Rows", 2, 4), ("Beats of fuel", 3, 10)] {
    set_measure(tab, label, least)
    expect tab.is_disabled("Fewer {label.lower_ascii()}")
    set_measure(tab, label, most)
    expect tab.is_disabled("More {label.lower_ascii()}")
  }

  expect tab.texts(css("output")) == ["9", "4", "10"] and tab.count(css("#canvas .square")) == 72
}

test "what's cut off comes back by Undo, and not by growing again" {
  tab = open_game()
  draw_town(tab, ["D__h", "t..~"], 3, back: ["...H"])
  for button in ["Fewer columns", "More columns", "More rows"] { tab.click(button) }
  expect map_of(tab, "front") == ["D__.", "t...", "...."] and map_of(tab, "back")[0] == "...."
  for _ in 0..3 { tab.click("Undo") }
  expect map_of(tab, "front") == ["D__h", "t..~"] and map_of(tab, "back")[0] == "...H"
}

test "the last row or column can't be removed while the depot is in it" {
  tab = open_game()
  draw_town(tab, ["....", "....", "...D"], 3)
  tab.click(each("Fewer rows", "Fewer columns"))
  expect status(tab) == "That would cut off the depot. Place it somewhere else first."
  expect map_of(tab, "front") == ["....", "....", "...D"]
}

test "a name is saved as it's typed, and is one step for Undo" {
  (tab, other) = (open_game(), open_game())
  blank_sheet(tab)
  tab.type("Name", "Such a Hush")
  expect listed(other) == ["Such a Hush: Draft"]
  tab.click("Undo")
  expect tab.value("Name") == "New town" and tab.is_disabled("Undo")
  tab.click("Redo")
  expect tab.value("Name") == "Such a Hush"
}

test "a name can have 24 characters, and no more" {
  tab = open_game()
  blank_sheet(tab)
  rename(tab, "ë".repeat(24))
  expect tab.value("Name") == "ë".repeat(24)
  tab.press_in("Name", "b")
  expect status(tab) == "A name has at most 24 characters."
  expect tab.value("Name") == "ë".repeat(24) and listed(tab) == ["{"ë".repeat(24)}: Draft"]
}

test "two tabs draw on one town, and Undo doesn't erase the other's work" {
  (tab, other) = (open_game(), open_game())
  blank_sheet(tab)
  paint_with(tab, "Water", "front-1-0")
  other.click("Workshop")
  other.click("Edit New town")
  paint_with(other, "Woods", "front-2-0")
  expect map_of(tab, "front")[0] == "D~t...." and tab.is_disabled("Undo")
  paint_with(tab, "Mill", "front-3-0")
  tab.click("Undo")
  expect map_of(other, "front")[0] == "D~t...." and other.is_disabled("Undo")
}

test "work on one town keeps another tab's Undo, and deleting a town closes its drawing" {
  (tab, other) = (open_game(), open_game())
  blank_sheet(tab)
  rename(tab, "Mine")
  blank_sheet(other)
  paint_with(other, "Woods", "front-2-0")
  expect tab.is_enabled("Undo")
  other.click("My towns")
  other.click("Delete Mine")
  other.click(css("dialog .danger"))
  expect tab.is_visible("The town that you were drawing was deleted in another tab.")
  expect tab.texts(css("li h3")) == ["New town"]
}

test "with no room to save, a drawing and its Undo last as long as the tab, and the page says so" {
  tab = open_game()
  tab.set_storage_full(true)
  draw_town(tab, ["D_h", "..."], 3)
  tab.hide()
  tab.show()
  expect tab.is_visible("Your changes couldn't be saved on this device.")
  tab.click("Undo")
  expect map_of(tab, "front") == ["D_.", "..."]
}
