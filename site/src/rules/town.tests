test "a town is read from its two sides" {
  town = Town([".D h", "t^.."], back: ["..", "H."])
  expect (town.width, town.height, town.sheet.squares.size) == (4, 2, 7)
  expect town.depot == Face { home: Cell { x: 1, y: 0 } }
  expect town.tile(Face { home: Cell { x: 1, y: 1 } }).lane == :high
  expect town.tile(Face { home: Cell { x: 1, y: 1 }, side: :back }).lane is none
  expect town.customers
    == [Face { home: Cell { x: 3, y: 0 } }, Face { home: Cell { x: 0, y: 1 }, side: :back }]
  expect town.has_streets_on_back() and not Town(["Dh"]).has_streets_on_back()
}
