// A tab in which nothing is done never loses what's done in another. Real tabs hear of each other's
// saves a few milliseconds late, and a test's don't. So here the idle tab is in a browser of its
// own, and the test carries the saves across.
import test_tabs { BrowserTab, becomes_true, css, open_tab, wait }
import ../helpers { check_town, copy_town, edit_town, listed, map_of, open_game, status, town_name }

with test_tabs

fn saves_of(tab: BrowserTab) -> Map<Text, Text?> {
  Map.of(tab.stored_keys(:local), key => (key, tab.stored(:local, key)))
}

// Tells one tab of whatever the other has saved since it had these.
fn carry_saves(from: BrowserTab, to: BrowserTab, since: Map<Text, Text?> = Map()) {
  for key, text in saves_of(from) {
    if since.get(key) != some(text) { to.store(:local, key, text) }
  }
}

test "another tab that finds par in the middle of a drag loses no sheep, and no step of Undo" {
  set_time_limit(120s)
  (tab, idle) = (open_game(), open_tab("/", browser: "idle"))
  copy_town(tab, "Paper Ferry")
  _ = check_town(tab)
  before = map_of(tab, "back")
  for button in ["Sheep", "More columns"] { tab.click(button) }
  carry_saves(tab, idle)
  heard = saves_of(idle)

  moment = each(1, 3)
  tab.hover(css("#at-back-0-2"))
  tab.pointer_down()
  for i, square in ["4-2", "8-2", "8-3", "0-3"] {
    tab.hover(css("#at-back-{square}"))
    if i == moment {
      expect becomes_true(5s, () => saves_of(idle) != heard)
      carry_saves(idle, tab, since: heard)
    }
  }

  tab.pointer_up()
  expect map_of(tab, "back")[2..] == ["sssssssss", "sssssssss"]
  expect status(tab).starts_with("Passed, at par 3.")
  tab.click("Undo")
  expect map_of(tab, "back") == before.map(row => "{row}.")
  tab.click("Undo")
  expect map_of(tab, "back") == before and tab.is_disabled("Undo")
}

// The towns, plans and stamps, and which town is open.
fn work_in(tab: BrowserTab) -> List<Text?> {
  ["folding-town", "folding-town-workshop"].map(key => tab.stored(:local, key))
}

// Whenever such a save came, it could replace something newer.
test "a tab that's left alone saves nothing over anyone's work, whatever it shows and hears" {
  set_time_limit(240s)
  (tab, idle) = (open_game(), open_tab("/", browser: "idle"))
  name = each("Drawbridge", "Dog Ear")
  copy_town(tab, name)
  _ = check_town(tab)
  carry_saves(tab, idle)
  idle.click("Workshop")
  if each(none, some("Play"), some("Edit")) is some(verb) { idle.click("{verb} {name}") }
  carry_saves(idle, tab)

  for target in [
    "More columns",
    "Undo",
    css("#at-back-3-3"),
    "Undo",
    "More beats of fuel",
    "My towns",
    "Delete {name}",
    css("dialog .danger"),
  ] {
    tab.click(target)
    carry_saves(tab, idle)
    heard = work_in(idle)
    wait(2s)
    expect work_in(idle) == heard
  }
}

test "a tab that's left alone finishes finding par when the first is closed, and its answer lasts" {
  set_time_limit(120s)
  (tab, idle) = (open_game(), open_game())
  copy_town(tab, "Drawbridge")
  _ = check_town(tab)
  tab.click("More columns")
  tab.close()
  wait(2s)
  idle.close()

  // The new tab is given no time to search.
  later = open_game()
  expect listed(later) == ["Drawbridge: Par 2"]
  later.click("Blank sheet")
  expect listed(later) == ["New town: Draft", "Drawbridge: Par 2"]
  expect later.stored(:local, "folding-town-answers") == `{"answers":[]}`
}

test "a reload stays in the town that took a draft's place, though the draft has passed since" {
  set_time_limit(120s)
  tab = open_game()
  copy_town(tab, "Overleaf")
  _ = check_town(tab)
  tab.click("Play")
  edit_town(tab, "Overleaf")
  for button in ["More beats of fuel", "My towns", "Back to town"] { tab.click(button) }
  edit_town(tab, "Overleaf")
  expect check_town(tab).starts_with("Passed")
  tab.reload()
  expect town_name(tab) == "Nobridge"
}
