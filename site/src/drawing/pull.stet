// Which fold a drag across the paper asks for.
import math { pi }
import ../rules/fold { Axis, Fold }
import ../rules/paper { Paper }
import ./pose { Point, Swing, square_size }

// A drag that's shorter than this, in squares, lifts no paper.
const least_drag = 0.12

fn squares_along(point: Point, axis: Axis) -> F64 {
  (if axis == :x { point.x } else { point.y }) / square_size
}

pub fn nearest_line(point: Point, axis: Axis) -> Int {
  squares_along(point, axis).round().to_int_clamped(-99, 99)
}

// The drag lifts the line nearest to its start, and aims it at the nearest line that it can land
// on. The fold closes just far enough for the lifted line to keep up with the pointer.
pub fn swing_for(paper: Paper, start: Point, end: Point) -> Swing? {
  axis: Axis = if (end.x - start.x).abs() >= (end.y - start.y).abs() { :x } else { :y }
  distance = squares_along(end, axis) - squares_along(start, axis)
  if distance.abs() < least_drag { return none }

  from = nearest_line(start, axis)
  choices = paper.folds_from(axis, from).filter(fold => (fold.to > from) == (distance > 0.0))
  fold = try choices.min_by(choice => (F64(choice.to - from) - distance).abs())
  progress = min(distance / F64(fold.to - from), 1.0)
  Swing { fold, closed: (1.0 - 2.0 * progress).acos() / pi }
}

// Paper that's let go before it's nearly upright springs back.
pub fn falls_shut(swing: Swing) -> Bool { swing.closed > 0.4 }
