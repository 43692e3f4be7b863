// Steps and questions that the page tests share.
import test_tabs { BrowserTab, becomes_true, css, open_blank_tab, open_tab, role, wait }

pub fn open_game() -> BrowserTab {
  tab = open_tab("/")
  tab.set_frame_rate(10)
  tab
}

// Opens the game on a touch screen that's 390 pixels wide.
pub fn open_phone(height: Int = 844) -> BrowserTab {
  tab = open_blank_tab()
  tab.add_touch_screen()
  tab.resize(390, height)
  tab.visit("/")
  tab.set_frame_rate(10)
  tab
}

// Opens the game as if this plan had been made on an earlier visit.
pub fn open_plan(town: Str, plan: Str) -> BrowserTab {
  tab = open_blank_tab()
  saved = `{"open_town": "TOWN", "plans": {"TOWN": "PLAN"}}`
  tab.store(:local, "folding-town", saved.replace("TOWN", town).replace("PLAN", plan))
  tab.visit("/")
  tab.set_frame_rate(10)
  tab
}

pub fn open_town(tab: BrowserTab, number: Int) { tab.click(css(".stamp:nth-child({number})")) }

fn only_text(tab: BrowserTab, selector: Str) -> Text {
  [text] = tab.texts(css(selector)) else panic("just one element matches")
  text
}

// The name of the town that's being played.
pub fn town_name(tab: BrowserTab) -> Text { only_text(tab, "hgroup h2") }

pub fn budget(tab: BrowserTab) -> Text { only_text(tab, "#budget") }

pub fn status(tab: BrowserTab) -> Text { tab.texts(css("#status"))[0] }

pub fn slot(beat: Int) -> Text { css("li:nth-child({beat}) .slot") }

pub fn select_beat(tab: BrowserTab, beat: Int) {
  tab.click(slot(beat))
  wait(2s)
}

pub fn run_to_end(tab: BrowserTab) {
  tab.click("Start the engine")
  expect becomes_true(30s, () => tab.count(css(".won, .lost")) == 1)
}

// Whether the van stands upright on this cell of the mat, and has rolled on by this many units.
pub fn is_van_at(tab: BrowserTab, x: Int, y: Int, rolled: Int = 0) -> Bool {
  expected = "matrix(1.000 0.000 0.000 1.000 {x * 100}.0 {y * 100}.0) translate({rolled}.0)"
  tab.attribute(css("#mat .van"), "transform") == expected
}

// Presses the two letters of a fold such as "FD".
pub fn fold(tab: BrowserTab, letters: Str) {
  for letter in letters.chars { tab.click("Line {letter}") }
  wait(2s)
}

// The moves on the timeline, each after the number of its beat.
pub fn moves(tab: BrowserTab) -> List<Text> {
  (beats, labels) = (tab.texts(css(".filled small")), tab.texts(css(".filled span")))
  List.filled_by(beats.size, i => "{beats[i]}: {labels[i]}")
}

pub fn copy_town(tab: BrowserTab, name: Str) {
  tab.click("Workshop")
  tab.click("Copy a town")
  tab.click(role(:menuitem, name))
}

// Each card of My towns, by its name and how it stands.
pub fn listed(tab: BrowserTab) -> List<Text> {
  tab.click("Workshop")
  (names, standings) = (tab.texts(css("li h3")), tab.texts(css(".standing")))
  List.filled_by(names.size, i => "{names[i]}: {standings[i]}")
}

// The workshop's brushes, by the symbols that stand for them in a test's maps.
const brushes: List<(u8, Text)> = [
  ('D', "Depot"), ('_', "Lower street"), ('^', "Upper street"), ('h', "Lower customer"),
  ('H', "Upper customer"), ('#', "Hole"), ('.', "Meadow"), ('~', "Water"), ('t', "Woods"),
  ('c', "Cottages"), ('f', "Field"), ('m', "Mill"), ('k', "Chapel"), ('s', "Sheep"),
]

pub const ford: List<Text> = ["D~~h", "...."]

pub fn blank_sheet(tab: BrowserTab) {
  tab.click("Workshop")
  tab.click("Blank sheet")
}

// `square` is a side, a column and a row, as in "back-2-0".
pub fn paint_with(tab: BrowserTab, brush: Str, square: Str) {
  tab.click(brush)
  tab.click(css("#at-{square}"))
}

// A side of the town that's being drawn, as the labels of its squares give it.
pub fn map_of(tab: BrowserTab, side: Str) -> List<Text> {
  (columns, rows) =
    (tab.count(css("[id^=at-front-][id$='-0']")), tab.count(css("[id^=at-front-0-]")))
  List.filled_by(
    rows,
    y => List
      .filled_by(columns, x => {
        label = tab.name_of(css("#at-{side}-{x}-{y}"))
        (symbol, _) =
          brushes.first_where(((_, name)) => label.starts_with(name)) else panic("unknown label")
        "{Char(symbol)}"
      })
      .join(""),
  )
}

// Steps the columns, the rows or the beats of fuel to this many.
pub fn set_measure(tab: BrowserTab, label: Str, count: Int) {
  now = tab.texts(css("[aria-label='{label}'] output"))[0].to_int() else panic("not a number")
  for _ in count..now { tab.click("Fewer {label.lower_ascii()}") }
  for _ in now..count { tab.click("More {label.lower_ascii()}") }
}

// Draws a town on a blank sheet, from maps that go row by row from the top.
pub fn draw_town(tab: BrowserTab, front: [Text], fuel: Int, back: [Text] = []) {
  blank_sheet(tab)
  set_measure(tab, "Columns", front[0].size)
  set_measure(tab, "Rows", front.size)
  set_measure(tab, "Beats of fuel", fuel)
  for (symbol, brush) in brushes {
    var squares = squares_with(symbol, "front", front) + squares_with(symbol, "back", back)

    // The sheet is meadow already, apart from where the depot began.
    if symbol == '.' { squares.retain(square => square == "front-0-0") }
    if not squares.is_empty() { tab.click(brush) }
    for square in squares { tab.click(css("#at-{square}")) }
  }
}

// D onto B wins this, at par 1.
pub fn draw_ford(tab: BrowserTab) { draw_town(tab, ford, 3) }

// D onto B wins this, and C onto E wins it with one more column. Neither wins at the other size.
pub fn draw_gap(tab: BrowserTab) { draw_town(tab, ["D#.", "..."], 3, back: [".#h", "..."]) }

fn squares_with(symbol: u8, side: Str, rows: [Text]) -> List<Text> {
  var squares = List<Text>()
  for y, row in rows {
    for x, found in row.bytes {
      if found == symbol { squares.push("{side}-{x}-{y}") }
    }
  }

  squares
}

pub fn rename(tab: BrowserTab, name: Str) {
  tab.type("Name", name)
  tab.press("enter")
}

// Checks the town that's being drawn, and returns what the page then says.
pub fn check_town(tab: BrowserTab) -> Text {
  tab.click("Check")
  expect becomes_true(5s, () => tab.count(css("progress")) == 0)
  status(tab)
}

pub fn follow_hints(tab: BrowserTab) {
  while tab.is_enabled(css(".hint")) { tab.click(css(".hint")) }
  for beat in 1..=tab.count(css(".slot")) {
    [tip] = tab.texts(css("li:nth-child({beat}) .tip")) else continue
    tab.click(slot(beat))
    if tip == "Hint: Unfold" {
      tab.click("Unfold here")
    } else {
      fold(tab, tip.replace("Hint: ", "").replace(" → ", ""))
    }
  }
}

// Copies a link from its dialog, and returns it from the path on.
pub fn share(tab: BrowserTab, button: Str) -> Text {
  tab.click(button)
  tab.click("Copy link")
  whole = tab.value("Link")
  expect tab.copied() == whole and whole.starts_with("http") and tab.is_visible("Copied.")
  tab.click("Close")
  (_, fragment) = whole.cut('#')
  "/#{fragment else ""}"
}

pub fn follow(address: Str, browser: Str = "friend") -> BrowserTab {
  tab = open_tab(address, browser: browser)
  tab.set_frame_rate(10)
  expect becomes_true(5s, () => tab.address() == "/")
  tab
}

// The only town in My towns has this par, gold and this plan. This leaves the tab playing it.
pub fn expect_gold(tab: BrowserTab, name: Str, par: Int, plan: [Text]) {
  expect listed(tab) == ["{name}: Par {par}"] and tab.count(css("li .perfect")) == 1
  expect tab.is_visible("Share {name}")
  tab.click("Play {name}")
  expect moves(tab) == plan and budget(tab).ends_with("par {par}")
}

pub fn expect_draft(tab: BrowserTab, name: Str) {
  expect listed(tab) == ["{name}: Draft"] and tab.count(css("li .stamp")) == 0
}

pub fn edit_town(tab: BrowserTab, name: Str) {
  tab.click("Workshop")
  tab.click("Edit {name}")
}

// Checks the town that's being drawn, wins gold with one fold, and goes back to the drawing.
pub fn win_gold(tab: BrowserTab, name: Str, beat: Int, letters: Str) {
  expect check_town(tab).starts_with("Passed, at par 1.")
  tab.click("Play")
  select_beat(tab, beat)
  fold(tab, letters)
  run_to_end(tab)
  edit_town(tab, name)
}

// Wins gold in a copy of Nobridge with F onto D in beat 3, and goes back to its drawing.
pub fn gold_nobridge(tab: BrowserTab) {
  copy_town(tab, "Nobridge")
  win_gold(tab, "Nobridge", 3, "FD")
}
