import ./notation { read_plan }
import ./own_town { river, won_river }

const solution = read_plan("GE . . .")

test "a link's town is added once, and leaves a draft of the same town alone" {
  var shelf = Shelf()
  shelf.add("draft", river)
  expect shelf.receive("first", river, solution) == "first"
  shelf.change("first", town => town = won_river())
  expect shelf.receive("second", river, solution) == "first"
  expect shelf.receive("third", Design { ..river, name: "river" }, solution) == "third"
  expect shelf.towns.keys() == ["draft", "first", "third"]
  expect shelf.towns.values().map(town => town.standing()) == [:draft(none), :passed(1), :passed(1)]
  expect shelf.towns.get("first") == won_river()
}

test "a deleted town doesn't come back, and the rest keep their order" {
  var shelf = Shelf()
  for id in ["a", "b", "c"] { shelf.add(id, river) }
  shelf.remove("a")
  shelf.change("a", town => town = won_river())
  expect shelf.towns.keys() == ["b", "c"]
}
