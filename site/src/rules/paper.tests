// A sheet of five squares by three, with a hole at (3, 1).
fn sheet() -> Paper {
  cells = List.filled_by(15, i => Cell { x: i % 5, y: i / 5 })
  Paper { squares: cells.filter(cell => cell != Cell { x: 3, y: 1 }) }
}

test "a flap shows its back, and a hole in it shows what's underneath" {
  paper = sheet().after(Move.fold(Fold { axis: :x, from: 5, to: 1 }))
  expect paper.surface_at(Cell { x: 1, y: 1 }) == Face { home: Cell { x: 4, y: 1 }, side: :back }
  expect paper.surface_at(Cell { x: 2, y: 1 }) == Face { home: Cell { x: 2, y: 1 } }
  expect paper.surface_at(Cell { x: 3, y: 0 }) is none
  expect not paper.shows(Face { home: Cell { x: 2, y: 0 } })
}

test "a fold has to start and end on the paper, and flat paper can't be unfolded" {
  flap = Move.fold(Fold { axis: :x, from: 5, to: 3 })
  expect sheet().allows(flap) and not sheet().after(flap).allows(flap)
  expect not sheet().allows(:fold(Fold { axis: :y, from: 2, to: 4 }))
  expect not sheet().allows(:unfold)
}

// The model is a list of loose cards from the bottom up, which are picked up and put down by hand.
// Each has a dot on the corner that starts at its top left, and `dot` is that point of the grid.
data Card { face: Face, spot: Cell, dot: Cell }

// Flips the cards about a grid line, which also reverses their order.
fn flipped(cards: [Card], axis: Axis, line: Int) -> List<Card> {
  cards.reversed().map(card => {
    var spot = card.spot, dot = card.dot
    if axis == :x { spot.x = 2 * line - 1 - spot.x } else { spot.y = 2 * line - 1 - spot.y }
    if axis == :x { dot.x = 2 * line - dot.x } else { dot.y = 2 * line - dot.y }
    Card { face: card.face.other_side(), spot, dot }
  })
}

// A fold that was made, the cards that went over, and those of them that came back again.
data Crease { made: Fold, lifted: List<Cell>, turned_back: List<Cell> }

data Pack { cards: List<Card>, creases: List<Crease> = [] }

fn Pack.new(squares: [Cell]) -> Pack {
  Pack { cards: squares.map(home => Card { face: Face { home }, spot: home, dot: home }) }
}

// Flips these cards about a grid line, onto the top of the rest.
fn Pack.turn(edit self, homes: [Cell], axis: Axis, line: Int) {
  moving = @cards.filter(card => homes.has(card.face.home))
  @cards = @cards.filter(card => not homes.has(card.face.home)) + flipped(moving, axis, line)
}

fn Pack.beyond(self, axis: Axis, line: Int, is_after: Bool) -> List<Cell> {
  @cards.filter(card => (card.spot.along(axis) >= line) == is_after).map(card => card.face.home)
}

fn Pack.spans(self, axis: Axis, line: Int) -> Bool {
  @cards.any(card => card.spot.along(axis) <= line)
    and @cards.any(card => card.spot.along(axis) + 1 >= line)
}

// A pleat is two plain folds: over at the crease, and back again where the lifted line lands.
// Unfolding flips the same cards in the other order. This is false if the move can't be made.
fn Pack.make(edit self, move: Move) -> Bool {
  if move is :fold(made) {
    if not @spans(made.axis, made.from) or not @spans(made.axis, made.to) { return false }
    middle = (made.from + made.to) / 2
    lifted = @beyond(made.axis, middle, made.from > made.to)
    @turn(lifted, made.axis, middle)
    past = @beyond(made.axis, made.to, made.to > made.from)
    turned_back = lifted.filter(home => past.has(home))
    @turn(turned_back, made.axis, made.to)
    @creases.push(Crease { made, lifted, turned_back })
  } else {
    Crease { made, lifted, turned_back } = @creases.pop() else return false
    @turn(turned_back, made.axis, made.to)
    @turn(lifted, made.axis, (made.from + made.to) / 2)
  }

  true
}

fn make_in_both(edit paper: Paper, edit pack: Pack, move: Move) {
  was_made = pack.make(move)
  expect paper.allows(move) == was_made
  paper = paper.after(move)

  for i in 0..15 {
    spot = Cell { x: i % 5, y: i / 5 }
    pile = pack.cards.filter(card => card.spot == spot)
    expect paper.surface_at(spot) == pile.last()?.face
    expect pile.sorted_by(card => paper.place(card.face.home).layer) == pile
  }

  for card in pack.cards {
    place = paper.place(card.face.home)
    expect place.spot == card.spot and paper.upper_face(card.face.home) == card.face
    expect place.is_mirrored_x == (card.dot.x > card.spot.x)
    expect place.is_mirrored_y == (card.dot.y > card.spot.y)
  }
}

type NearLine = Int where 0 <= it <= 5
type Step = drag(Axis, NearLine, NearLine) | open

test "every square lies as its loose card does, through folds and unfolds" (steps: List<Step>) {
  var paper = sheet(), pack = Pack(sheet().squares)
  for step in steps {
    move: Move = match step {
      :drag(axis, from, to) => :fold(Fold.between(axis, from, to) else continue)
      :open => :unfold
    }

    make_in_both(edit paper, edit pack, move)
  }
}

// Makes and then opens every run of up to `depth` folds, and returns how many there were.
fn try_every_fold(edit paper: Paper, edit pack: Pack, depth: Int) -> Int {
  if depth == 0 { return 0 }
  var tried = 0
  for axis in Axis.all {
    for from in 0..=5 {
      for made in paper.folds_from(axis, from) {
        make_in_both(edit paper, edit pack, :fold(made))
        tried += 1 + try_every_fold(edit paper, edit pack, depth - 1)
        make_in_both(edit paper, edit pack, :unfold)
      }
    }
  }

  tried
}

// Few generated drags land on paper that's been folded twice already.
test "the cards agree with every run of up to three folds, as it's made and as it's opened" {
  var paper = sheet(), pack = Pack(sheet().squares)
  expect try_every_fold(edit paper, edit pack, 1) == 12 + 4
  expect try_every_fold(edit paper, edit pack, 3) > 500
}
