import test_tabs
import ../helpers { fold, open_game, open_plan, run_to_end, select_beat, status, town_name }

with test_tabs

test "the advice says that's everyone only once the last parcel is delivered" {
  tab = open_plan("Nobridge", ". . FD")
  select_beat(tab, 3)
  expect status(tab) == "Beat 3. The plan is to fold F onto D. A new move here will replace that."
  select_beat(tab, 4)
  expect status(tab).starts_with("Beat 4. Drag the paper")
  select_beat(tab, 5)
  expect status(tab) == "Beat 5. That's everyone. Start the engine!"
}

test "Next town passes over the towns that are solved" {
  tab = open_game()
  tab.store(:local, "folding-town", `{"fewest_moves": {"Twin Fords": 2, "Overleaf": 3}}`)
  fold(tab, "FD")
  run_to_end(tab)
  tab.click("Next town")
  expect town_name(tab) == "Drawbridge"
}

test "a cover is named in each later beat and at End, before any run" {
  warning = "The van would be covered in beat 2."
  tab = open_plan("Drawbridge", ". TP")
  for beat in 1..=8 {
    expect status(tab).starts_with("Beat {beat}. {warning}") == (beat > 2)
    tab.press("right")
  }

  expect status(tab) == "End. {warning} Change that move, or remove it."
  tab.press("left")
  tab.click("Line A")
  expect status(tab) == "Beat 8. {warning} Now choose the line to lay A on."
}

test "a miss or a jam waits for the engine, and a cover that no run reaches isn't named" {
  (plan, expected) = each(
    (". . . TP", "The van won't get past beat 3. Start the engine to see why."),
    ("u TP", "The van won't get past beat 1. Start the engine to see why."),
    ("FD . . . TP", "That's everyone. Start the engine!"),
  )

  tab = open_plan("Nobridge", plan)
  tab.click("End")
  expect status(tab) == "End. {expected}"
}
