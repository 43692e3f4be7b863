import ../rules/levels { levels }

fn pulled(x: F64, y: F64, end_x: F64, end_y: F64) -> Swing? {
  swing_for(levels[0].town.sheet, Point { x, y }, Point { x: end_x, y: end_y })
}

test "a drag of one square stands the strip upright" {
  expect pulled(510.0, 150.0, 410.0, 170.0)
    == Swing { fold: Fold { axis: :x, from: 5, to: 3 }, closed: 0.5 }
}

test "a longer drag takes more paper, but never lands off the sheet" {
  expect pulled(500.0, 0.0, 160.0, 0.0)?.fold.to == 1
  expect pulled(500.0, 0.0, -900.0, 0.0)?.fold.to == 1
  expect pulled(50.0, 10.0, 60.0, 900.0)?.fold == Fold { axis: :y, from: 0, to: 4 }
  expect pulled(600.0, 0.0, 800.0, 0.0) is none
}

expect pulled(500.0, 0.0, 495.0, 0.0) is none
