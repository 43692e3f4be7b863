import ./fold { Axis, Fold }

fn front(x: Int, y: Int) -> Face { Face { home: Cell { x, y } } }
fn back(x: Int, y: Int) -> Face { front(x, y).other_side() }

fn fold_and_drive(town: Town, axis: Axis, from: Int, to: Int) -> Outcome {
  play(town, town.sheet, Move.fold(Fold { axis, from, to }), town.depot)
}

test "a pleat joins distant streets, whichever side is carried" {
  town = Town(["D..h"])
  expect play(town, town.sheet, none, town.depot) == :stopped(:missed(:no_street(front(1, 0))))
  expect fold_and_drive(town, :x, 3, 1) == :drove_to(front(3, 0))
  expect fold_and_drive(town, :x, 1, 3) == :drove_to(front(3, 0))
}

test "a street that's covered doesn't join" {
  expect fold_and_drive(Town(["Dh."]), :x, 3, 1) == :stopped(:missed(:no_street(back(2, 0))))
}

test "a flap from above mirrors its street, which then has to line up exactly" {
  expect fold_and_drive(Town([" .", "D."], back: [" ^"]), :y, 0, 2) == :drove_to(back(1, 0))
  expect fold_and_drive(Town([" .", "D."], back: [" _"]), :y, 0, 2)
    == :stopped(:missed(:out_of_line(back(1, 0))))
}

test "a fold may neither land on the van nor turn it over" {
  expect fold_and_drive(Town(["D_h."]), :x, 4, 0) == :stopped(:covered)
  expect fold_and_drive(Town(["D_h."]), :x, 0, 2) == :stopped(:covered)
}

test "an unfold may not put the van under the sheet" {
  town = Town(["D.."], back: [".._"])
  folded = town.sheet.after(Move.fold(Fold { axis: :x, from: 3, to: 1 }))
  expect play(town, folded, Move.unfold, back(2, 0)) == :stopped(:covered)
}

test "the van stops at a hole, and at a move that can't be made" {
  town = Town(["D h", "..."])
  expect play(town, town.sheet, none, town.depot) == :stopped(:missed(:no_paper))
  expect play(town, town.sheet, Move.unfold, town.depot) == :stopped(:jammed)
}

test "a hole that comes down around the van doesn't cover it" {
  town = Town(["D.. ", "...."], back: ["..h"])
  expect fold_and_drive(town, :x, 4, 0) == :drove_to(back(2, 0))
}
