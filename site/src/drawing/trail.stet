// A journey as it looks on the flat copy, where the back of the sheet is drawn below the front.
import ../rules/fold { Cell }
import ../rules/journey { Journey }
import ../rules/notation { line_name }
import ../rules/paper { Face, Paper, Side }
import ../rules/town { Town }
import ./pose { Point, lane_y, square_size }
import ./scene { Scene }

const gap_between_sides = 90.0

pub fn top_of(town: Town, side: Side) -> F64 {
  if side == :front { 0.0 } else { F64(town.height) * square_size + gap_between_sides }
}

pub fn corner_of(town: Town, face: Face) -> Point {
  Point {
    x: F64(face.home.x) * square_size,
    y: top_of(town, face.side) + F64(face.home.y) * square_size,
  }
}

// The name of a grid line, and the middle of the room that it takes.
pub data Letter { key name: Text, at: Point }

// How far a letter's middle is from the sheet, and from the edges of its room.
const letter_offset = 26.0
const letter_reach = Point { x: 15.0, y: 20.0 }

// As on the mat, a side is lettered along its top and down its left.
pub fn letters_of(town: Town, side: Side) -> List<Letter> {
  top = top_of(town, side)
  across = List.filled_by(town.width + 1, line => Letter {
    name: line_name(:x, line),
    at: Point { x: F64(line) * square_size, y: top - letter_offset },
  })

  down = List.filled_by(town.height + 1, line => Letter {
    name: line_name(:y, line),
    at: Point { x: -letter_offset, y: top + F64(line) * square_size },
  })

  across + down
}

// The point of a face's street that's this many squares ahead of its middle. The van always heads
// right on the mat, which is left on the copy if the square is mirrored.
fn street_point(town: Town, paper: Paper, face: Face, ahead: F64) -> Point {
  lane = town.tile(face).lane else panic("the van keeps to streets")
  heading = if paper.place(face.home).is_mirrored_x { -1.0 } else { 1.0 }
  corner = corner_of(town, face)
  Point { x: corner.x + (0.5 + heading * ahead) * square_size, y: corner.y + lane_y(lane) }
}

// Where the van is when it has driven this far in a beat.
fn van_point(town: Town, journey: Journey, beat: Int, advance: F64) -> Point {
  paper = journey.papers[if advance > 0.0 { beat + 1 } else { beat }]
  if advance <= 0.5 {
    return street_point(town, paper, journey.route[beat], advance)
  }

  street_point(town, paper, journey.route[beat + 1], advance - 1.0)
}

// A crossing between street ends that touch only on the folded paper. Its arc rises by
// `height` to the label that has its beat.
pub data Leap { key beat: Int, from: Point, to: Point, height: F64 = 45.0 }

pub const label_radius = 19.0

// `track` is an SVG path of the streets that were driven.
pub data Trail { track: Text, leaps: List<Leap>, van: Point }

pub fn trail_up_to(town: Town, journey: Journey, now: Scene) -> Trail {
  var track = "M{van_point(town, journey, 0, 0.0).text()}", leaps = List<Leap>()
  letters = Side.all.flat_map(side => letters_of(town, side))
  crossings = if now.advance > 0.5 { now.driven + 1 } else { now.driven }
  for beat in 0..crossings {
    from = van_point(town, journey, beat, 0.5)
    to = street_point(town, journey.papers[beat + 1], journey.route[beat + 1], -0.5)
    if from == to { continue }
    track += "L{from.text()}M{to.text()}"

    // A number can fall on a letter, or on an earlier number if the van goes round in a loop.
    var leap = Leap { beat, from, to }
    while leaps.any(earlier => leap.hides_label_of(earlier))
        or letters.any(letter => leap.hides(letter)) {
      leap.height += label_radius + 3.0
    }

    leaps.push(leap)
  }

  van = van_point(town, journey, now.driven, now.advance)
  Trail { track: "{track}L{van.text()}", leaps, van }
}

// A point to one side of the leap's middle. Its curve passes through `bulge(1.0)` when its control
// point is `bulge(2.0)`.
pub fn Leap.bulge(self, amount: F64) -> Point {
  (dx, dy) = (@to.x - @from.x, @to.y - @from.y)
  lean = amount * @height / (dx * dx + dy * dy).sqrt()
  Point { x: @from.x + dx / 2.0 - dy * lean, y: @from.y + dy / 2.0 + dx * lean }
}

fn Leap.hides_label_of(self, other: Leap) -> Bool {
  (own, theirs) = (@bulge(1.0), other.bulge(1.0))
  (own.x - theirs.x).hypot(own.y - theirs.y) < 2.0 * label_radius
}

fn Leap.hides(self, letter: Letter) -> Bool {
  label = @bulge(1.0)
  (label.x - letter.at.x).abs() < label_radius + letter_reach.x
    and (label.y - letter.at.y).abs() < label_radius + letter_reach.y
}

// Where the run went wrong: at the street end that met nothing, or else at the van itself.
pub fn trouble_spot(town: Town, journey: Journey) -> Point? {
  claim (result is none) == (journey.ending == :delivered)

  if journey.ending == :delivered { return none }
  advance = if journey.ending is :stopped(:missed(_)) { 0.5 } else { 0.0 }
  van_point(town, journey, journey.beats_driven(), advance)
}

// The square that the van found ahead of it, if it missed a connection where there was paper.
pub fn face_met(journey: Journey) -> Face? {
  :stopped(:missed(:no_street(met) | :out_of_line(met))) = journey.ending else return none
  met
}

// An SVG path along every edge where the paper is bent.
pub fn creases(paper: Paper) -> Text {
  var path = ""
  for home in paper.squares {
    corner = Point { x: F64(home.x) * square_size, y: F64(home.y) * square_size }
    for (neighbor, edge) in [
      (Cell { ..home, x: home.x - 1 }, "v100"),
      (Cell { ..home, y: home.y - 1 }, "h100"),
    ] {
      is_bent = paper.place(home).layer != paper.place(neighbor).layer
      if is_bent and paper.squares.has(neighbor) { path += "M{corner.text()}{edge}" }
    }
  }

  path
}
