// What earlier versions of the page saved goes on opening. The files in saves/ are copied from a
// browser's storage, so don't bring them up to date.
import json
import test_tabs { BrowserTab, becomes_true, css, open_blank_tab }
import ../helpers {
  check_town, copy_town, draw_gap, edit_town, expect_gold, listed, open_game, paint_with, status,
  win_gold,
}
import ../rules/shelf { Shelf }

with test_tabs

// Each has one town, which had gold when it gained a column.
const plan_spoiled: Str = embed "saves/plan_spoiled.json"
const par_spoiled: Str = embed "saves/par_spoiled.json"
const par_in_doubt: Str = embed "saves/par_in_doubt.json"

fn open_saved(towns: Str) -> BrowserTab {
  tab = open_blank_tab()
  tab.store(:local, "folding-town-workshop", towns)
  tab.visit("/")
  tab
}

test "towns are saved as they were before, so a tab with an older page can still read them" {
  saved = each(plan_spoiled, par_spoiled, par_in_doubt).trim()
  expect json.encode(json.decode<Shelf>(saved)) == saved
}

test "a draft whose plan stopped winning says so after a reload, and still remembers its gold" {
  set_time_limit(120s)
  is_old_save = each(true, false)
  tab = if is_old_save { open_saved(plan_spoiled) } else { open_game() }
  if not is_old_save {
    draw_gap(tab)
    win_gold(tab, "New town", 1, "DB")
    tab.click("More columns")
    tab.reload()
  }

  edit_town(tab, "New town")
  expect status(tab) == "Draft. The plan no longer wins at this size, so it's a different puzzle."
  paint_with(tab, "Sheep", "front-0-1")
  expect status(tab)
    == "Draft. Choose something to paint, and press the squares or drag along them."
  tab.click("Fewer columns")
  _ = check_town(tab)
  expect_gold(tab, "New town", 1, ["1: D → B"])
}

test "a draft whose par didn't hold says so, and still remembers its gold" {
  set_time_limit(120s)
  tab = open_saved(par_spoiled)
  edit_town(tab, "New town")
  expect status(tab)
    == "Draft. At this size the paper makes a different puzzle, so its par no longer holds."
  tab.click("Fewer columns")
  _ = check_town(tab)
  expect_gold(tab, "New town", 1, ["1: D → B"])
}

test "a town that was saved while its par was in doubt has it found again, with no Check" {
  set_time_limit(120s)
  tab = open_saved(par_in_doubt)
  expect becomes_true(5s, () => listed(tab) == ["Paper Ferry: Par 3"])
  expect tab.texts(css(".size")) == ["9 by 4 · 8 beats"]
  expect_gold(tab, "Paper Ferry", 3, ["1: Q → S", "3: Unfold", "6: Q → S"])
}

// This is what the page saved for a town with gold, before there was any decorating.
fn saved_river() -> Text {
  fronts = "depot low_street low_street low_house water water low_house" + " meadow".repeat(7)
  squares = fronts.words().list().map(tile => `{"front":"` + tile + `","back":"meadow"}`).join(",")
  move = `{"fold":{"axis":"x","from":6,"to":4}}`
  `{"towns":{"old":{"design":{"name":"River","layout":{"columns":7,"rows":2,"fuel":4,"squares":[`
    + squares
    + `],"depot":0}},"pass":{"solution":[MOVE,null,null,null],"seal":3613525825,`.replace(
      "MOVE",
      move,
    )
    + `"plan":[null,MOVE,null,null],"fewest_moves":1}}}}`.replace("MOVE", move)
}

test "a town that won gold before there was decorating keeps it, and a draft stays a draft" {
  set_time_limit(120s)
  tab = open_saved(saved_river())
  expect_gold(tab, "River", 1, ["2: G → E"])
  edit_town(tab, "River")
  paint_with(tab, "Woods", "front-2-1")
  expect_gold(tab, "River", 1, ["2: G → E"])

  copy_town(tab, "Nobridge")
  paint_with(tab, "Woods", "front-2-2")
  expect listed(tab) == ["Nobridge: Draft", "River: Par 1"]
}
