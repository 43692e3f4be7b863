// What one fold does to one square of paper.
//
// A fold picks the paper up by one grid line and lays that line on another. The paper creases
// halfway between the two. The strip between the crease and the lifted line turns over, and
// whatever lies beyond the lifted line is carried along, still face up. So lifting an edge of the
// sheet makes a flap, and lifting any other line makes a pleat.
import json { Json }

// The direction in which a fold moves the paper.
pub type Axis = x | y
pub Axis is Json

// A square of the grid. Grid line n runs between squares n - 1 and n.
pub data Cell { x: Int, y: Int }

pub fn Cell.along(self, axis: Axis) -> Int {
  if axis == :x { @x } else { @y }
}

// The mat's lines are named A to K one way, and P to Z the other.
pub const max_line = 10
pub type Line = Int where 0 <= it <= max_line

// The lines are an even distance apart, so that the crease is a grid line too.
pub data Fold { axis: Axis, from: Line, to: Line } where from != to and (from + to) % 2 == 0
pub Fold is Json

pub fn Fold.between(axis: Axis, from: Int, to: Int) -> Fold? {
  (start, end) = (try Line.of(from), try Line.of(to))
  if start == end or (start + end) % 2 != 0 { return none }
  Fold { axis, from: start, to: end }
}

pub fn Fold.crease(self) -> Int { (@from + @to) / 2 }

pub type Part = resting | turned | carried

// What the fold does with paper that lies on this cell of the mat.
pub fn Fold.part(self, spot: Cell) -> Part {
  at = spot.along(@axis)
  if @from > @to {
    if at < @crease() { :resting } else if at < @from { :turned } else { :carried }
  } else {
    if at >= @crease() { :resting } else if at >= @from { :turned } else { :carried }
  }
}

// Where a square lies on the mat, and which way round. Its `layer` counts up from the mat, out of
// the `layers` that the folds so far have made. Squares in one layer move as one stiff panel.
pub data Place {
  spot: Cell,
  is_mirrored_x: Bool = false,
  is_mirrored_y: Bool = false,
  layer: Int = 0,
  layers: Int = 1,
} where 0 <= layer < layers

pub fn Place.is_face_up(self) -> Bool { @is_mirrored_x == @is_mirrored_y }

pub fn Fold.move(self, place: Place) -> Place {
  claim result.layers == 3 * place.layers

  at = place.spot.along(@axis)
  part = @part(place.spot)
  (landing, layer) = match part {
    :resting => (at, place.layer)
    :turned => (2 * @crease() - 1 - at, 2 * place.layers - 1 - place.layer)
    :carried => (at + @to - @from, 2 * place.layers + place.layer)
  }

  Place {
    spot: if @axis == :x {
      Cell { ..place.spot, x: landing }
    } else {
      Cell { ..place.spot, y: landing }
    },
    is_mirrored_x: place.is_mirrored_x != (part == :turned and @axis == :x),
    is_mirrored_y: place.is_mirrored_y != (part == :turned and @axis == :y),
    layer,
    layers: 3 * place.layers,
  }
}

// Where the square that starts at `home` lies after these folds.
pub fn place_after(home: Cell, folds: [Fold]) -> Place {
  claim if folds.is_empty() { result == Place { spot: home } }

  last = folds.last() else return Place { spot: home }
  last.move(place_after(home, folds[..folds.size - 1]))
}

// Two squares are never in the same layer on the same cell, so each pile has just one top.
pub proof fn squares_never_merge(a: Cell, b: Cell, folds: [Fold]) {
  spec first = place_after(a, folds)
  spec second = place_after(b, folds)
  claim first.layers == second.layers
  claim a == b or first.spot != second.spot or first.layer != second.layer

  if folds.size > 0 { squares_never_merge(a, b, folds[..folds.size - 1]) }
}

// Where a corner of a square lies on the mat. `right` and `down` choose the corner on the flat
// sheet.
spec fn corner(place: Place, right: Bool, down: Bool) -> (Int, Int) {
  (
    place.spot.x + (if right != place.is_mirrored_x { 1 } else { 0 }),
    place.spot.y + (if down != place.is_mirrored_y { 1 } else { 0 }),
  )
}

// Corners that touch on the flat sheet touch however it's folded.
pub proof fn paper_never_tears(
  a: Cell,
  a_right: Bool,
  a_down: Bool,
  b: Cell,
  b_right: Bool,
  b_down: Bool,
  folds: [Fold],
) {
  require corner(Place { spot: a }, a_right, a_down) == corner(Place { spot: b }, b_right, b_down)
  claim corner(place_after(a, folds), a_right, a_down)
    == corner(place_after(b, folds), b_right, b_down)

  if folds.size > 0 {
    paper_never_tears(a, a_right, a_down, b, b_right, b_down, folds[..folds.size - 1])
  }
}

// Where a fold takes a grid line that runs the same way as its crease. Real paper is mirrored about
// the crease, and whatever then lies past `to` is mirrored back.
spec fn line_after(made: Fold, line: Int) -> Int {
  mirrored = made.from + made.to - line
  if made.from > made.to {
    if line <= mirrored { line } else { max(mirrored, 2 * made.to - mirrored) }
  } else {
    if line >= mirrored { line } else { min(mirrored, 2 * made.to - mirrored) }
  }
}

// A fold lays the lifted line on the other, and takes every corner where real paper would.
pub proof fn corners_follow_the_fold(made: Fold, place: Place, right: Bool, down: Bool) {
  spec start = corner(place, right, down)
  spec end = corner(made.move(place), right, down)
  claim line_after(made, made.from) == made.to and line_after(made, made.to) == made.to
  claim if made.axis == :x {
    end == (line_after(made, start.0), start.1)
  } else {
    end == (start.0, line_after(made, start.1))
  }
}

// Paper never passes through paper. A pile keeps its order, or is reversed if it's turned over. Of
// two piles that come together, the one from farther toward the lifted side is on top.
pub proof fn piles_keep_their_order(made: Fold, a: Place, b: Place) {
  require a.layers == b.layers

  spec first = made.move(a)
  spec second = made.move(b)
  claim if a.spot == b.spot and a.layer > b.layer {
    (first.layer > second.layer) == (first.is_face_up() == a.is_face_up())
  }

  claim if a.spot.along(made.axis) > b.spot.along(made.axis) and first.spot == second.spot {
    (first.layer > second.layer) == (made.from > made.to)
  }
}
