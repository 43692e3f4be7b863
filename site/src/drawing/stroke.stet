// Which squares of the flat sheet a pointer or an arrow key gets to.
import ../rules/fold { Cell }
import ../rules/paper { Face, Side }
import ../rules/town { Town }
import ./pose { Point, square_size }
import ./trail { top_of }

// A hole counts as a square here, since it can be painted on.
pub fn face_at(town: Town, point: Point) -> Face? {
  x = try (point.x / square_size).floor().to_int()
  for side in Side.all {
    y = try ((point.y - top_of(town, side)) / square_size).floor().to_int()
    if 0 <= x < town.width and 0 <= y < town.height { return Face { home: Cell { x, y }, side } }
  }

  none
}

// A quick pointer skips squares, so this fills in the line after `from`, as far as `to`.
pub fn faces_between(from: Face, to: Face) -> List<Face> {
  if from.side != to.side or from == to { return [to] }
  (dx, dy) = (to.home.x - from.home.x, to.home.y - from.home.y)
  steps = max(dx.abs(), dy.abs())
  List.filled_by(steps, done => Face {
    home: Cell {
      x: from.home.x + nearest_whole(dx * (done + 1), steps),
      y: from.home.y + nearest_whole(dy * (done + 1), steps),
    },
    side: to.side,
  })
}

fn nearest_whole(amount: Int, divisor: Int) -> Int { (2 * amount + divisor).floor_div(2 * divisor) }

// The back's top row is below the front's bottom one.
pub fn neighbor(town: Town, face: Face, dx: Int, dy: Int) -> Face? {
  (x, row) = (face.home.x + dx, Int(face.side) * town.height + face.home.y + dy)
  if not 0 <= x < town.width or not 0 <= row < 2 * town.height { return none }
  Face { home: Cell { x, y: row % town.height }, side: Side.all[row / town.height] }
}
