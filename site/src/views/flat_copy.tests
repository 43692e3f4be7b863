import test_tabs { BrowserTab, becomes_true, css }
import ../helpers {
  check_town, draw_town, fold, open_game, open_plan, open_town, run_to_end, select_beat, status,
  town_name,
}
import ../rules/levels { levels }
import ../rules/link { forged_link }
import ../rules/notation { write_plan }

with test_tabs

test "the first missed connection is marked, until the plan is changed" {
  tab = open_game()
  expect tab.count(css("#trouble")) == 0
  run_to_end(tab)
  select_beat(tab, 1)
  expect tab.attribute(css("#track"), "d") == "M50.0 175.0L267.0 175.0"
  expect tab.attribute(css("#trouble"), "transform") == "translate(300.0 175.0)"
  expect tab.attribute(css(".met"), "transform") == "translate(300.0 100.0)"
  expect tab.texts(css("#parcels")) == ["0 of 1 parcel"]
  fold(tab, "FD")
  expect tab.count(css("#trouble")) == 0
}

test "the trail leaps the river, and says in which beat" {
  tab = open_game()
  fold(tab, "FD")
  run_to_end(tab)
  expect tab.attribute(css("#track"), "d") == "M50.0 175.0L300.0 175.0M500.0 175.0L650.0 175.0"
  expect tab.attribute(css("#copy .leap"), "d") == "M300.0 175.0Q400.0 265.0 500.0 175.0"
  expect tab.texts(css(".leap-beat")) == ["3"]
  expect tab.texts(css("#parcels")) == ["1 of 1 parcel"] and tab.count(css("#trouble")) == 0
}

test "a flap that is left over the street is marked on the back" {
  tab = open_game()
  open_town(tab, 4)
  select_beat(tab, 2)
  fold(tab, "PR")
  run_to_end(tab)
  expect status(tab) == "Missed connection in beat 5. The square ahead has no street on it."
  expect tab.texts(css(".leap-beat")) == ["2", "3"]
    and tab.texts(css("#parcels")) == ["1 of 3 parcels"]
  expect tab.attribute(css("#trouble"), "transform") == "translate(500.0 175.0)"
  expect tab.attribute(css(".met"), "transform") == "translate(500.0 490.0)"
}

test "after a run, the creases and the van's dot still follow the chosen beat" {
  tab = open_game()
  open_town(tab, 4)
  fold(tab, "PR")
  run_to_end(tab)
  select_beat(tab, 3)
  expect tab.count(css("#copy .creases[d='M200.0 100.0h100M500.0 100.0h100M600.0 100.0h100']")) == 2
  expect tab.count(css("#copy .creases[transform='translate(0 490)']")) == 1

  // The van is in the high lane on the back of the flap, and the back begins at 490.
  expect tab.attribute(css(".van-dot"), "cx") == "250"
  expect tab.attribute(css(".van-dot"), "cy") == "515"

  // The run ends with the flap down, but it begins flat.
  select_beat(tab, 1)
  expect tab.count(css("#copy .creases[d='']")) == 2
}

test "a run that ends covered, jammed or out of fuel says why, and is marked at the van" {
  set_time_limit(120s)
  covered = "the van would be covered."
  (name, plan, mark, verdict) = each(
    (
      "Nobridge",
      ". FB",
      "150.0 175.0",
      "Stopped in beat 2: {covered} That fold would come down on top of it.",
    ),
    (
      "Nobridge",
      ". . DB",
      "250.0 175.0",
      "Stopped in beat 3: {covered} That fold would turn the van's square face down.",
    ),
    (
      "Drawbridge",
      ". PR u",
      "250.0 515.0",
      "Stopped in beat 3: {covered} Unfolding would turn the van's square face down.",
    ),
    ("Nobridge", "u", "50.0 175.0", "The paper jammed in beat 1. There's no fold left to open."),
    (
      "Land's End",
      ". CE u BH u RT . . . .",
      "650.0 175.0",
      "Out of fuel. Someone is still waiting for a parcel.",
    ),
  )

  tab = open_plan(name, plan)
  run_to_end(tab)
  expect status(tab) == verdict
  expect tab.attribute(css("#trouble"), "transform") == "translate({mark})"
  expect tab.is_visible(css("#trouble .cross")) and tab.count(css(".met")) == 0
  expect tab.count(css(".lost")) == 1 and tab.count(css("#mat .alarm")) == 1
  expect tab.count(css(".unsolved")) == 12 and tab.count(css(".postmark")) == 0
}

test "a street that ends at a hole is marked there, with no square outlined" {
  tab = open_plan("Land's End", ".")
  run_to_end(tab)
  expect status(tab) == "Missed connection in beat 2. There's no paper ahead of the van."
  expect tab.attribute(css("#trouble"), "transform") == "translate(200.0 175.0)"
  expect tab.count(css(".met")) == 0 and tab.count(css(".unsolved")) == 12
}

test "a parcel counts only once the van has reached it" {
  tab = open_plan("Twin Fords", ". EC . GE . .")
  for (beat, served) in [(2, 0), (3, 1), (4, 2)] {
    select_beat(tab, beat)
    expect tab.texts(css("#parcels")) == ["{served} of 3 parcels"]
    expect tab.count(css("#copy .served")) == served
  }
}

test "running a plan again wipes its trail and its mark" {
  tab = open_game()
  run_to_end(tab)
  expect tab.count(css("#trouble")) == 1
  tab.click("Start the engine")
  expect tab.count(css("#trouble")) == 0
  expect tab.attribute(css("#track"), "d") == "M50.0 175.0L50.0 175.0"
}

test "with no moves, Overleaf's van meets a street in the other lane" {
  tab = open_plan("Overleaf", ".")
  run_to_end(tab)
  expect status(tab)
    == "Missed connection in beat 3. The street ahead is in the other lane, so the ends don't meet."
  expect tab.attribute(css(".met"), "transform") == "translate(300.0 100.0)"
  expect tab.is_visible("First miss")
}

test "the legend names what the cross marks, for as long as the cross is there" {
  set_time_limit(120s)
  (name, plan, label) = each(
    ("Drawbridge", ". TP", "Van covered"),
    ("Nobridge", "u", "Jam"),
    ("Land's End", ". CE u BH u RT", "Out of fuel"),
  )

  tab = open_plan(name, plan)
  legend = css("[aria-label='Flat copy'] li:last-child")
  expect tab.texts(legend) == ["First miss"]
  run_to_end(tab)
  expect tab.texts(legend) == [label]
  select_beat(tab, 1)
  expect tab.texts(legend) == [label] and tab.count(css("#trouble")) == 1
  tab.click("Clear")
  expect tab.texts(legend) == ["First miss"]
}

test "both sides are lettered as the mat is, clear of the captions and the leaps' numbers" {
  set_time_limit(120s)
  level = levels[each(1, 3, 9, 11)]
  tab = open_plan(level.name, write_plan(level.solution))
  tab.set_reduced_motion(true)
  tab.click("End")
  expect tab.texts(css(".letter")) == tab.texts(css(".pin")) + tab.texts(css(".pin"))

  boxes = tab.bounding_boxes(css(".letter"))
  others = tab.bounding_boxes(css(".caption, .leap-beat, .backing"))
  expect boxes.all(box => (boxes + others).count(other => box.overlaps(other)) == 1)

  for side, sheet in tab.bounding_boxes(css(".backing")) {
    (square, columns) = (sheet.height / 4.0, level.town.width + 1)
    for i in 0..columns + 5 {
      box = boxes[side * (columns + 5) + i]
      x = (box.x + box.width / 2.0 - sheet.x) / square
      y = (box.y + box.height / 2.0 - sheet.y) / square
      (along, outside, line) = if i < columns { (x, y, i) } else { (y, x, i - columns) }
      expect (along - F64(line)).abs() < 0.05 and -0.5 < outside < 0.0
    }
  }
}

fn expect_caption_fits(tab: BrowserTab, words: Str) {
  expect tab.texts(css(".caption")) == ["Front", words]
  for (width, height) in [(1280, 800), (390, 844), (320, 640), (960, 1200), (844, 390)] {
    tab.resize(width, height)
    caption = tab.bounding_boxes(css(".caption"))[1]
    panel = tab.bounding_box(css("#flat-copy"))
    expect panel.x <= caption.x and caption.x + caption.width <= panel.x + panel.width
    expect caption.y + caption.height <= tab.bounding_box(css("#flat-copy ul")).y
    expect not tab.bounding_boxes(css(".letter, .backing")).any(box => box.overlaps(caption))
  }
}

test "the back's caption fits the panel of a town of three columns" {
  set_time_limit(120s)
  tab = open_game()
  draw_town(tab, ["D~.", "..."], 3, back: ["..h", "..."])
  expect check_town(tab).starts_with("Passed, at par 1.")
  tab.click("Play")
  expect_caption_fits(tab, "Back, as if seen through the paper")
}

test "the back's caption fits the panel of a town of any size" {
  set_time_limit(120s)
  (top_left, words) =
    each(("_", "Back, as if seen through the paper"), (".", "Back, which has no streets"))
  tab = open_game()
  for columns in 3..=9 {
    for rows in [3, 4] {
      // Q onto S carries the van down its jetty, and sets it beside its customer.
      (holes, meadow) = ("#".repeat(columns - 1), ".".repeat(columns - 2))
      front: List<Text> = ["D{holes}", ".{holes}", ".h{meadow}", "..{meadow}"]
      back: List<Text> = ["{top_left}{holes}", ".{holes}"]
      name = "{columns} by {rows}"
      tab.visit("/#town={forged_link(name, front[..rows], 3, back: back)}")
      expect becomes_true(5s, () => town_name(tab) == name)
      expect_caption_fits(tab, words)
    }
  }
}
