// A sheet of squares with some folds in it, and which of its faces can be seen from above.
import json { Json }
import ./fold { Axis, Cell, Fold, Place, max_line, place_after, squares_never_merge }

pub type Side = front | back

// One side of one square. The square is named by where it lies on the flat sheet.
pub data Face { home: Cell, side: Side = :front }

pub fn Face.other_side(self) -> Face {
  Face { home: @home, side: if @side == :front { :back } else { :front } }
}

// Unfolding opens the latest fold.
pub type Move = fold(Fold) | unfold
pub Move is Json

// The sheet may have notches and holes, so its squares are listed.
pub data Paper { squares: List<Cell>, folds: List<Fold> = [] }

pub fn Paper.place(self, home: Cell) -> Place { place_after(home, @folds) }

// The side of this square that points away from the mat, whether or not it's covered.
pub fn Paper.upper_face(self, home: Cell) -> Face {
  Face { home, side: if @place(home).is_face_up() { :front } else { :back } }
}

// A face is on the visible surface if it points up, and all other paper on its cell is below it.
pub spec fn is_on_surface(paper: Paper, face: Face) -> Bool {
  place = paper.place(face.home)
  is_on_top = every other in paper.squares {
    other == face.home
      or paper.place(other).spot != place.spot
      or paper.place(other).layer < place.layer
  }

  paper.squares.has(face.home) and place.is_face_up() == (face.side == :front) and is_on_top
}

// What's seen on this cell of the mat, or none if no paper lies there.
pub fn Paper.surface_at(self, spot: Cell) -> Face? {
  claim (result is none) == (every home in @squares { @place(home).spot != spot })
  claim if result is some(face) { is_on_surface(self, face) and @place(face.home).spot == spot }

  pile = @squares.filter(home => @place(home).spot == spot)
  top = try pile.max_by(home => @place(home).layer)
  prove every other in @squares {
    other == top or @place(other).spot != spot or @place(other).layer != @place(top).layer
  } by {
    squares_never_merge(other, top, @folds)
  }

  @upper_face(top)
}

pub fn Paper.shows(self, face: Face) -> Bool {
  claim result == is_on_surface(self, face)

  @surface_at(@place(face.home).spot) == face
}

// Whether the folded paper touches this grid line of the mat.
pub fn Paper.reaches(self, axis: Axis, line: Int) -> Bool {
  @squares.any(home => line - 1 <= @place(home).spot.along(axis) <= line)
}

spec fn has_edge_on(paper: Paper, axis: Axis, line: Int) -> Bool {
  any home in paper.squares {
    paper.place(home).spot.along(axis) == line or paper.place(home).spot.along(axis) + 1 == line
  }
}

// A fold has to lift the paper and lay it on itself. An unfold needs a fold to open.
pub fn Paper.allows(self, move: Move) -> Bool {
  claim if move is :fold(next) {
    result == (has_edge_on(self, next.axis, next.from) and has_edge_on(self, next.axis, next.to))
  } else {
    result == (@folds.size > 0)
  }

  match move {
    :fold(next) => @reaches(next.axis, next.from) and @reaches(next.axis, next.to)
    :unfold => not @folds.is_empty()
  }
}

// Every fold that could be made by lifting this line.
pub fn Paper.folds_from(self, axis: Axis, from: Int) -> List<Fold> {
  // A drag chooses among all the folds that the rules allow, and no others.
  claim every made: Fold {
    result.has(made) == (made.axis == axis and made.from == from and @allows(:fold(made)))
  }

  lines = List.filled_by(max_line + 1, to => to)
  folds = lines.filter_map(to => Fold.between(axis, from, to))
  prove every made: Fold {
    if made.axis == axis and made.from == from { folds.has(made) }
  } by {
    prove Fold.between(axis, from, lines[made.to]) == made
  }

  folds.filter(next => @allows(:fold(next)))
}

// A move that the paper doesn't allow leaves it as it is.
pub fn Paper.after(self, move: Move?) -> Paper {
  claim result.squares == @squares
  claim match move {
    some(:fold(next)) if @allows(:fold(next)) => result.folds == @folds + [next]
    some(:unfold) if @folds.size > 0 => result.folds == @folds[..@folds.size - 1]
    else => result.folds == @folds
  }

  var folds = copy @folds
  if move is some(made) and @allows(made) {
    match made {
      :fold(next) => folds.push(next)
      :unfold => _ = folds.pop()
    }
  }

  Paper { squares: @squares, folds }
}

// A fold takes every square, in every layer, from where the earlier folds left it.
pub proof fn a_fold_takes_every_square(paper: Paper, made: Fold, home: Cell) {
  require paper.allows(:fold(made))
  claim paper.after(Move.fold(made)).place(home) == made.move(paper.place(home))
}

// Unfolding gives back the very paper that was folded, so every square has its old place, layer and
// orientation.
pub proof fn unfolding_undoes_a_fold(paper: Paper, made: Fold, home: Cell) {
  require paper.allows(:fold(made))

  spec reopened = paper.after(Move.fold(made)).after(Move.unfold)
  claim reopened == paper
  claim reopened.place(home) == paper.place(home)
}

// Once the last fold is opened, every square is at home, face up and the right way round.
pub proof fn the_last_unfold_flattens(paper: Paper, home: Cell) {
  require paper.folds.size == 1

  spec place = paper.after(Move.unfold).place(home)
  claim place.spot == home and not place.is_mirrored_x and not place.is_mirrored_y
  claim place.is_face_up()
}

// An unfold never lays another square on a face. It hides one only by turning it over, which is the
// only reason that the page gives.
pub proof fn unfolding_hides_only_by_turning(paper: Paper, face: Face, other: Cell) {
  require is_on_surface(paper, face) and paper.squares.has(other)

  spec own = paper.after(Move.unfold).place(face.home)
  spec rival = paper.after(Move.unfold).place(other)
  claim if paper.place(other) returns _ and own.spot == rival.spot and own.layer < rival.layer {
    own.is_face_up() != paper.place(face.home).is_face_up()
  }

  squares_never_merge(face.home, other, paper.after(Move.unfold).folds)
}
