fn columns_after(folds: [Fold]) -> List<Int> {
  List.filled_by(7, x => place_after(Cell { x, y: 0 }, folds).spot.x)
}

test "a pleat turns one strip over and carries the rest" {
  pleat = Fold { axis: :x, from: 5, to: 1 }
  expect columns_after([pleat]) == [0, 1, 2, 2, 1, 1, 2]
  faces_up = List.filled_by(7, x => place_after(Cell { x, y: 0 }, [pleat]).is_face_up())
  expect faces_up == [true, true, true, false, false, true, true]
}

test "a fold can go either way" {
  expect columns_after([Fold { axis: :x, from: 1, to: 3 }]) == [2, 2, 2, 3, 4, 5, 6]
  expect columns_after([Fold { axis: :x, from: 0, to: 4 }]) == [3, 2, 2, 3, 4, 5, 6]
}

test "a square that's turned over both ways is face up, and upside down" {
  folds = [Fold { axis: :y, from: 0, to: 2 }, Fold { axis: :x, from: 0, to: 2 }]
  place = place_after(Cell { x: 0, y: 0 }, folds)
  expect place.spot == Cell { x: 1, y: 1 }
  expect place.is_face_up() and place.is_mirrored_y
}

test "a fold has to crease on a grid line" {
  expect Fold.between(:x, 5, 3)?.crease() == 4
  expect Fold.between(:x, 5, 2) is none
  expect Fold.between(:x, 3, 3) is none
  expect Fold.between(:y, 1, -1) is none
}
