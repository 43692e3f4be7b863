import test_tabs { BrowserTab, becomes_true, css, wait }
import ./helpers {
  budget, fold, is_van_at, moves, open_game, open_plan, open_town, run_to_end, select_beat, slot,
  status,
}
import ./rules/levels { levels }
import ./rules/notation { write_plan }

with test_tabs

test "with no folds, the van drives to the river and stops" {
  tab = open_game()
  expect tab.count(css("#mat .square")) == 28 and is_van_at(tab, 0, 1)
  run_to_end(tab)
  expect status(tab) == "Missed connection in beat 3. The square ahead has no street on it."
  expect is_van_at(tab, 2, 1, rolled: 17)
  expect tab.texts(css(".failed")) == ["3"]
}

test "choosing a beat shows where the van will be as it begins" {
  tab = open_game()
  select_beat(tab, 3)
  expect is_van_at(tab, 2, 1)
  select_beat(tab, 2)
  expect is_van_at(tab, 1, 1)
}

test "a run that's stopped stays stopped" {
  tab = open_game()
  tab.click("Start the engine")
  wait(900ms)
  tab.click("Stop the engine")
  wait(5s)
  expect status(tab).starts_with("Beat 2.") and is_van_at(tab, 1, 1)
}

test "folding the river away delivers the parcel" {
  tab = open_game()
  select_beat(tab, 3)
  fold(tab, "FD")
  expect moves(tab) == ["3: F → D"]
  expect budget(tab) == "1 of 3 moves · par 1"
  expect tab.count(css("#mat .served")) == 0
  run_to_end(tab)
  expect status(tab) == "All delivered! You played 1 move, and nobody could use fewer."
  expect is_van_at(tab, 4, 1) and tab.count(css("#mat .served")) == 1
}

test "a fold that would cover the van stops the run and says so" {
  tab = open_game()
  select_beat(tab, 2)
  fold(tab, "FB")
  expect status(tab)
    == "Beat 3. The van would be covered in beat 2. Change that move, or remove it."
  run_to_end(tab)
  expect status(tab).starts_with("Stopped in beat 2: the van would be covered.")
  expect is_van_at(tab, 1, 1)
}

test "unfolding draws every square back in its place, the right way round" {
  tab = open_game()
  expect tab.is_disabled("Unfold here")
  fold(tab, "HD")
  expect tab.count(css("#mat .back")) == 8
  tab.click("Unfold here")
  wait(2s)
  expect moves(tab) == ["1: H → D", "2: Unfold"]
  for i in 0..28 {
    at_home = "matrix(1.000 0.000 0.000 1.000 {i % 7 * 100}.0 {i / 7 * 100}.0)"
    expect tab.count(css("#mat .piece[transform='{at_home}'] .front")) == 1
  }
}

test "a planned fold is shown as a diagram, and a new one replaces it" {
  tab = open_game()
  fold(tab, "FD")
  select_beat(tab, 1)
  expect tab.attribute(css(".diagram .arrow"), "d") == "M500.0 350.0Q400.0 260.0 300.0 350.0"
  fold(tab, "TR")
  expect moves(tab) == ["1: T → R"]
}

test "a full plan takes no more moves until one is removed" {
  tab = open_game()
  for letters in ["FD", "TR"] { fold(tab, letters) }
  tab.click("Unfold here")
  expect status(tab) == "Beat 4. You have no moves left. Remove one, or start the engine."
  expect tab.is_disabled("Unfold here") and tab.is_disabled("Line A")
  tab.click("Remove the move in beat 2")
  expect moves(tab) == ["1: F → D", "3: Unfold"] and tab.is_enabled("Line A")
}

test "an unfold whose fold was removed jams the paper" {
  tab = open_game()
  fold(tab, "FD")
  tab.click("Unfold here")
  tab.click("Remove the move in beat 1")
  run_to_end(tab)
  expect status(tab) == "The paper jammed in beat 2. There's no fold left to open."
}

test "the widest town and the longest timeline fit a phone" {
  tab = open_game()
  tab.resize(360, 740)
  for town in [2, 9] {
    open_town(tab, town)
    expect not tab.overflows_horizontally(css("html"))
  }
}

test "on a small phone, Hint is on the screen" {
  tab = open_game()
  tab.resize(320, 640)
  hint = tab.bounding_box("Hint")
  expect hint.x + hint.width <= 320.0
}

test "each part of the page holds its contents, on both sides of each change of layout" {
  set_time_limit(120s)
  tab = open_plan("Land's End", ". RT . . . . u HB . u")
  for width in [320, 360, 390, 575, 576, 703, 704, 959, 960, 1151, 1152, 1920] {
    tab.resize(width, 740)
    parts = ["html", "header", ".workbench", ".tools", ".timeline", "section.paper"]
    expect parts.filter(part => tab.overflows_horizontally(css(part))) == []
  }
}

test "the page survives being used at random" {
  set_time_limit(120s)
  open_game().run_random_steps(80)
}

test "with reduced motion, choosing a beat jumps straight to it" {
  tab = open_game()
  tab.set_reduced_motion(true)
  tab.click("Beat 3: no move")
  expect is_van_at(tab, 2, 1)
}

// The parts that aren't wholly in the window, or that another part or the town's card lies over.
fn out_of_view(tab: BrowserTab, width: F64, height: F64, parts: [Text]) -> List<Text> {
  boxes = parts.map(part => tab.bounding_box(css(part)))
  card = tab.bounding_box(css(".workbench"))
  var hidden = List<Text>()
  for i, box in boxes {
    is_inside = 0.0 <= box.x <= width - box.width and 0.0 <= box.y <= height - box.height
    is_under_card = parts[i] is not "#mat" | ".notice" and box.overlaps(card)
    is_overlapped = boxes.count(other => other.overlaps(box)) > 1
    if not is_inside or is_under_card or is_overlapped { hidden.push(parts[i]) }
  }

  hidden
}

const parts_of_a_run: List<Text> = ["#mat", ".notice", ".ignition", "#copy"]

test "on a phone, each town's run is watched from start to end without scrolling" {
  set_time_limit(120s)
  level = levels[each(0..12)]

  // A move that's never played makes the verdict longer.
  var slots = copy level.solution
  slots[slots.size - 1] = :unfold
  tab = open_plan(level.name, write_plan(slots))
  tab.resize(390, 844)
  expect out_of_view(tab, 390.0, 844.0, ["#mat", "#beats", ".ignition"]) == []
  tab.click("Start the engine")
  expect out_of_view(tab, 390.0, 844.0, parts_of_a_run) == []
  wait(12s)
  expect status(tab).ends_with("1 move wasn't played.")
  expect out_of_view(tab, 390.0, 844.0, parts_of_a_run) == []
  expect tab.bounding_boxes(css(".backing")).all(side => side.height >= 130.0)
}

test "on a phone, Drawbridge's leap and miss are in view, even between a browser's bars" {
  set_time_limit(120s)
  height = each(844, 664)
  tab = open_plan("Drawbridge", ". PR")
  tab.resize(390, height)
  tab.click("Start the engine")
  expect becomes_true(10s, () => tab.texts(css(".leap-beat")) == ["2"])
  expect out_of_view(tab, 390.0, F64(height), parts_of_a_run) == []
  wait(10s)
  expect status(tab).starts_with("Missed connection in beat 5.") and tab.is_visible(css("#trouble"))
  expect out_of_view(tab, 390.0, F64(height), parts_of_a_run) == []
}

test "on a phone, the verdict that ends the game leaves the engine's button in view" {
  set_time_limit(120s)
  tab = open_game()
  tab.resize(390, 844)
  wins = levels.map(level => "\"{level.name}\": 9").join(", ")
  saved = `{"plans": {"Nobridge": "FD . . . u u"}, "fewest_moves": {` + wins + "}}"
  tab.store(:local, "folding-town", saved)
  run_to_end(tab)
  expect tab.has_text(css(".notice"), "Thank you, driver!")
  expect out_of_view(tab, 390.0, 844.0, parts_of_a_run) == []
}

test "after a run on a phone, the town holds still for a fold, and the beats can be got back" {
  set_time_limit(120s)
  tab = open_plan("Nobridge", "FD")
  tab.resize(390, 844)
  run_to_end(tab)
  at_verdict = tab.bounding_box(css("#grip"))
  tab.tap("Line A")
  expect tab.bounding_box(css("#grip")) == at_verdict
  tab.focus(slot(1))
  expect out_of_view(tab, 390.0, 844.0, ["#mat", "#beats"]) == []

  run_to_end(tab)
  tab.click("Next town")
  expect out_of_view(tab, 390.0, 844.0, ["nav", "#mat", "#beats", ".ignition"]) == []
}

test "on a phone held sideways, each town shares the screen with its line, its beats and the engine" {
  set_time_limit(120s)
  tab = open_game()
  tab.resize(844, 390)
  for town in 1..=12 {
    open_town(tab, town)
    expect out_of_view(tab, 844.0, 390.0, ["#mat", ".notice", "#beats", ".ignition"]) == []
    expect tab.bounding_boxes(css(".pin .head")).all(letter => letter.height >= 20.0)
    expect not tab.overflows_horizontally(css("html, .tools, .timeline"))
  }
}

test "on a phone held sideways, a verdict pushes nothing off the screen" {
  set_time_limit(120s)
  tab = open_plan("Nobridge", each("FD . . . u u", ". . DB"))
  tab.resize(844, 390)
  run_to_end(tab)
  expect out_of_view(tab, 844.0, 390.0, ["#mat", ".notice", "#beats", ".ignition"]) == []
}

test "the header's buttons stay beside the title" {
  set_time_limit(120s)
  tab = open_game()
  for (width, height) in [(320, 740), (360, 740), (704, 360), (844, 390), (960, 740), (1120, 740)] {
    tab.resize(width, height)
    title = tab.bounding_box(css("h1"))
    expect tab.bounding_boxes(css(".opener")).all(button => button.y < title.y + title.height)
  }
}
