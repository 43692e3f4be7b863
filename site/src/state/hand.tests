import test_tabs { css }
import ../helpers { fold, moves, open_game, select_beat, status }

with test_tabs

test "a lifted line offers only the lines that it can land on" {
  tab = open_game()
  tab.click("Line F")
  expect tab.texts(css(".landing")) == ["B", "D", "H"]
  expect status(tab) == "Beat 1. Now choose the line to lay F on."
  tab.click("Line Q")
  expect tab.texts(css(".landing")) == ["S"]
  tab.click("Line Q")
  expect tab.count(css(".landing")) == 0 and moves(tab) == []
}

test "a lifted line is dropped when another beat is chosen" {
  tab = open_game()
  tab.click("Line F")
  select_beat(tab, 2)
  tab.click("Line D")
  expect moves(tab) == []
}

test "a line that the folded paper doesn't reach can't be lifted" {
  tab = open_game()
  fold(tab, "FD")
  expect tab.texts(css(".pin[aria-disabled=true]")) == ["G", "H"]
}

test "a fold can be made by the keys" {
  tab = open_game()
  tab.press_in("Line F", "enter")
  tab.press_in("Line D", "space")
  expect moves(tab) == ["1: F → D"]
}

test "a lifted line is dropped when the engine starts" {
  tab = open_game()
  tab.click("Line F")
  expect tab.texts(css(".pin[aria-pressed=true]")) == ["F"]
  tab.click("Start the engine")
  expect tab.texts(css(".pin[aria-pressed=true]")) == []
}

test "a letter that the lifted line can't land on is lifted instead, and the line says why" {
  tab = open_game()
  fold(tab, "FE")
  expect moves(tab) == [] and tab.texts(css(".pin[aria-pressed=true]")) == ["E"]
  expect status(tab)
    == "Beat 1. F and E are an odd distance apart, so F can't land there. Now choose the line to lay E on."
  tab.click("Line Q")
  expect moves(tab) == [] and tab.texts(css(".pin[aria-pressed=true]")) == ["Q"]
  expect status(tab)
    == "Beat 1. E and Q cross, so E can't land there. Now choose the line to lay Q on."
  tab.click("Line S")
  expect moves(tab) == ["1: Q → S"]
}

test "the reason isn't given again for the next line that's lifted" {
  tab = open_game()
  fold(tab, "FE")
  tab.press(each("escape", "right"))
  tab.click("Line A")
  expect status(tab)[8..] == "Now choose the line to lay A on."
}
