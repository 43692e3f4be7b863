// A sheet of five squares by three, with a hole at (3, 1).
fn sheet() -> Paper {
  cells = List.filled_by(15, i => Cell { x: i % 5, y: i / 5 })
  Paper { squares: cells.filter(cell => cell != Cell { x: 3, y: 1 }) }
}

test "a flap shows its back, and a hole in it shows what's underneath" {
  paper = sheet().after(Move.fold(Fold { axis: :x, from: 5, to: 1 }))
  expect paper.surface_at(Cell { x: 1, y: 1 }) == Face { home: Cell { x: 4, y: 1 }, side: :back }
  expect paper.surface_at(Cell { x: 2, y: 1 }) == Face { home: Cell { x: 2, y: 1 } }
  expect paper.surface_at(Cell { x: 3, y: 0 }) is none
  expect not paper.shows(Face { home: Cell { x: 2, y: 0 } })
}

test "a fold has to start and end on the paper, and flat paper can't be unfolded" {
  flap = Move.fold(Fold { axis: :x, from: 5, to: 3 })
  expect sheet().allows(flap) and not sheet().after(flap).allows(flap)
  expect not sheet().allows(:fold(Fold { axis: :y, from: 2, to: 4 }))
  expect not sheet().allows(:unfold)
}

// The model is a list of loose cards from the bottom up, which are picked up and put down by hand.
data Card { face: Face, spot: Cell }

// Flips the cards about a grid line, which also reverses their order.
fn flipped(cards: [Card], axis: Axis, line: Int) -> List<Card> {
  cards.reversed().map(card => {
    var spot = card.spot
    if axis == :x { spot.x = 2 * line - 1 - spot.x } else { spot.y = 2 * line - 1 - spot.y }
    Card { face: card.face.other_side(), spot }
  })
}

// A pleat is two plain folds: over at the crease, and back again where the lifted line lands.
fn folded_by_hand(cards: [Card], made: Fold) -> List<Card> {
  (axis, crease, is_backward) = (made.axis, (made.from + made.to) / 2, made.from > made.to)
  left = cards.filter(card => (card.spot.along(axis) >= crease) != is_backward)
  flap = flipped(cards.filter(card => not left.has(card)), axis, crease)
  strip = flap.filter(card => (card.spot.along(axis) >= made.to) == is_backward)
  left + strip + flipped(flap.filter(card => not strip.has(card)), axis, made.to)
}

type NearLine = Int where 0 <= it <= 5

test "the surface is that of loose cards folded by hand" (drags: List<(Axis, NearLine, NearLine)>) {
  var paper = sheet()
  var cards = paper.squares.map(home => Card { face: Face { home }, spot: home })
  for (axis, from, to) in drags {
    made = Fold.between(axis, from, to) else continue
    if not paper.allows(:fold(made)) { continue }
    paper = paper.after(Move.fold(made))
    cards = folded_by_hand(cards, made)
  }

  for i in 0..15 {
    spot = Cell { x: i % 5, y: i / 5 }
    expect paper.surface_at(spot) == cards.last_where(card => card.spot == spot)?.face
  }
}
