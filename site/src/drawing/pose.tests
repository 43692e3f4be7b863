import ../rules/levels { levels }
import ../rules/journey { drive }

fn Frame.corners(self) -> List<(F64, F64)> {
  [@top_left, @top_right, @bottom_left].map(corner => (corner.x.round(), corner.y.round()))
}

// The order of painting only matters among pieces that overlap, so this goes pile by pile.
fn painted(pose: Pose) -> List<(Face, List<(F64, F64)>)> {
  pieces = pose.panels().flat_map(panel => panel.pieces)
  in_piles = pieces.sorted_by(piece => (piece.frame.spot().x, piece.frame.spot().y))
  in_piles.map(piece => (piece.face, piece.frame.corners()))
}

fn Frame.spot(self) -> Cell {
  Cell {
    x: ((@top_right.x + @bottom_left.x) / 200.0).floor().to_int_clamped(-1, 99),
    y: ((@top_right.y + @bottom_left.y) / 200.0).floor().to_int_clamped(-1, 99),
  }
}

test "what's painted last on each cell is the surface that the rules go by" {
  level = levels[each(0..12)]
  for paper in drive(level.town, level.solution).papers {
    pieces = Pose { paper }.panels().flat_map(panel => panel.pieces)
    for spot in paper.squares {
      expect pieces.last_where(piece => piece.frame.spot() == spot)?.face == paper.surface_at(spot)
    }
  }
}

test "a swing starts as the open paper and ends as the folded paper" (first: Fold, second: Fold) {
  open = Paper { ..levels[1].town.sheet, folds: [first] }
  folded = Paper { ..open, folds: [first, second] }
  expect painted(Pose { paper: open, swing: Swing { fold: second, closed: 0.0 } })
    == painted(Pose { paper: open })
  expect painted(Pose { paper: open, swing: Swing { fold: second, closed: 1.0 } })
    == painted(Pose { paper: folded })
}

test "halfway through a pleat, the carried part is level and above the crease" {
  swing = Swing { fold: Fold { axis: :x, from: 5, to: 3 }, closed: 0.5 }
  frame = Pose { paper: levels[0].town.sheet, swing }.frame(Cell { x: 5, y: 1 })
  expect frame.corners() == [(408.0, 70.0), (508.0, 70.0), (408.0, 170.0)]
}
