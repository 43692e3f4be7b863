import ./levels { levels }

// A test's maps have "#" for a hole, which is easier to see than the space that the program uses.
pub fn with_holes(map: Str) -> Text { map.replace("#", " ") }

pub fn drawn(front: [Text], back: [Text] = [], fuel: Int = 3) -> Layout {
  Layout.copy_of(
    Town(front.map(row => with_holes(row)), back: back.map(row => with_holes(row))),
    fuel,
  )
}

fn front(x: Int, y: Int) -> Face { Face { home: Cell { x, y } } }

fn back(x: Int, y: Int) -> Face { front(x, y).other_side() }

test "a copy of one of the twelve has its every square, and is in one piece" {
  level = levels[each(0..12)]
  layout = Layout.copy_of(level.town, level.solution.size)
  town = layout.town()
  expect (town.sheet, town.depot, town.customers)
    == (level.town.sheet, level.town.depot, level.town.customers)
  expect town.tiles.all((face, tile) => level.town.tile(face) == tile) and layout.is_one_piece()
}

test "a hole goes through both sides, and painting on it leaves meadow behind" {
  holed = drawn(["Dt.", "..."], back: [".~.", "..."]).painted(each(front(1, 0), back(1, 0)), none)
  expect holed == drawn(["D#.", "..."])
  expect holed.painted(front(1, 0), :high_house) == drawn(["DH.", "..."])
  expect holed.painted(back(1, 0), :water) == drawn(["D..", "..."], back: [".~."])
}

test "the depot leaves a plain street when it moves" {
  layout = drawn(["D.h", ".#."], back: ["t.~"])
  expect layout.painted(front(2, 0), :depot) == drawn(["_.D", ".#."], back: ["t.~"])
  expect layout.painted(front(1, 1), :depot) == drawn(["_.h", ".D."], back: ["t.~"])
  expect layout.painted(front(0, 0), :depot) == layout
}

test "the depot can't be painted over, holed, cut off or put on the back" {
  layout = drawn(["....", "....", "...D"])
  expect layout.painted(front(3, 2), :low_street) fails :paints_depot
  expect layout.painted(each(front(3, 2), back(3, 2)), none) fails :holes_depot
  expect layout.painted(back(0, 0), :depot) fails :depot_on_back
  expect layout.resized(4, 2) fails :cuts_depot
  expect layout.resized(3, 3) fails :cuts_depot
  expect layout.painted(back(3, 2), :woods) succeeds
}

test "resizing adds meadow, or cuts, at the right and the bottom" {
  layout = drawn(["t#_h", "cD~f", "msk^"], back: [".#.H", "_..."])
  expect layout.resized(3, 2) == drawn(["t#_", "cD~"], back: [".#.", "_.."])
  expect layout.resized(5, 4) == drawn(["t#_h.", "cD~f.", "msk^.", "....."], back: [".#.H", "_..."])
}

test "squares that touch only at a corner aren't joined" {
  expect not drawn(["##.", "D_#", "..."]).is_one_piece()
  expect drawn(["##..", "D_..", "...."]).is_one_piece()
  expect drawn(["...", ".#.", "..D"]).is_one_piece()

  // The end of one row isn't beside the start of the next.
  expect not drawn(["##D", ".##"]).is_one_piece()
}

test "a layout that's saved with a second depot can't be read" {
  saved = json.encode(blank_sheet)
  expect json.try_decode<Layout>(saved) == blank_sheet
  expect json.try_decode<Layout>(saved.replace(`"front":"meadow"`, `"front":"depot"`)) is none
}
