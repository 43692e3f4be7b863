import sim
import ../rules/journey { drive }
import ../rules/layout { Columns, Rows }
import ../rules/levels { levels }
import ../rules/notation { read_plan }
import ../rules/paper { Move }
import ../rules/plan { count_moves }
import ./detours { choices_for, detours, every_drive }
import ./scene { end_time, scene_at }

test "on the back of a flap, the trail runs from right to left" {
  town = Town(["D....", "h...."], back: ["...__"])
  journey = drive(town, read_plan("FB . ."))
  trail = trail_up_to(town, journey, scene_at(journey, 1.75))
  expect trail.track == "M50.0 75.0L100.0 75.0M500.0 365.0L375.0 365.0"
  expect trail.leaps.map(leap => leap.beat) == [0]
  expect trouble_spot(town, journey) == Point { x: 300.0, y: 365.0 }
}

test "a pleat leaves two creases" {
  journey = drive(Town(["D..h"]), read_plan("DB"))
  expect journey.papers.map(creases) == ["", "M200.0 0.0v100M300.0 0.0v100"]
}

test "a street in the other lane is marked at the van's end, and its square is named" {
  town = Town(["D_H"])
  journey = drive(town, read_plan(". ."))
  expect trouble_spot(town, journey) == Point { x: 200.0, y: 75.0 }
  expect face_met(journey) == Face { home: Cell { x: 2, y: 0 } }
}

test "a leap that's made twice shows both of its beats" {
  town = levels[8].town
  journey = drive(town, read_plan(". CE u BH u CE"))
  leaps = trail_up_to(town, journey, scene_at(journey, end_time(journey))).leaps
  expect leaps.map(leap => leap.beat + 1) == [2, 4, 6]
  expect leaps[0].to == leaps[2].to and leaps[0].bulge(1.0) != leaps[2].bulge(1.0)
}

test "whatever the plan, each leap's number is clear of the others, the letters and the captions" {
  set_time_limit(120s)
  level = levels[each(0..12)]
  journeys = every_drive(level)
  expect journeys.any(journey => journey.ending == :delivered)
  for journey in journeys { expect_clear_numbers(level.town, journey) }
}

test "the numbers are clear in a town of any shape that's all streets" (
  columns: Columns,
  rows: Rows,
) {
  streets = List.filled(rows, "_".repeat(columns))
  var front = copy streets, back = copy streets
  (x, y) = (Sim.below(columns), Sim.below(rows))
  front[y] = "_".repeat(x) + "D" + "_".repeat(columns - x - 1)
  back[0] = "H" + "^".repeat(columns - 1)
  town = Town(front, back: back)

  // This wanders, by a move or an empty beat that keeps the van going, with up to seven moves.
  var slots = List<Move?>()
  for _ in 0..10 {
    paper = drive(town, slots).papers[slots.size]
    is_full = count_moves(slots) == 7
    onward = choices_for(paper).filter(
      slot => not (is_full and slot is not none)
        and drive(town, slots + [slot]).beats_driven() > slots.size
    )
    if onward.is_empty() { break }
    slots.push(
      if onward.has(some(Move.unfold)) and Sim.below(2) == 0 {
        Move.unfold
      } else {
        sim.one_of(onward)
      }
    )
  }

  expect_clear_numbers(town, drive(town, slots))
}

fn expect_clear_numbers(town: Town, journey: Journey) {
  letters = letters_of(town, :front) + letters_of(town, :back)
  leaps = trail_up_to(town, journey, scene_at(journey, end_time(journey))).leaps
  labels = leaps.map(leap => leap.bulge(1.0))
  for i, label in labels {
    // A letter is at most 30 units wide and 40 high. The captions end at -46 and begin 10 below the
    // back.
    expect letters.all(
      letter => (label.x - letter.at.x).abs() >= 34.0 or (label.y - letter.at.y).abs() >= 39.0
    )
    expect -46.0 <= label.y - 19.0 and label.y + 19.0 <= F64(town.height) * 200.0 + 100.0
    expect -44.0 <= label.x - 19.0 and label.x + 19.0 <= F64(town.width) * 100.0 + 16.0
    for earlier in labels[..i] {
      // A number's disc is 38 units across.
      (dx, dy) = (label.x - earlier.x, label.y - earlier.y)
      expect (dx * dx + dy * dy).sqrt() >= 38.0
    }
  }
}

// Where a point of the copy would be within the face's cell of the mat, if the copy were folded.
fn once_folded(town: Town, paper: Paper, face: Face, point: Point) -> Point {
  (corner, place) = (corner_of(town, face), paper.place(face.home))
  (x, y) = (point.x - corner.x, point.y - corner.y)
  Point {
    x: if place.is_mirrored_x { 100.0 - x } else { x },
    y: if place.is_mirrored_y { 100.0 - y } else { y },
  }
}

test "each leap joins the street ends that met on the mat, and the mark is where the van stopped" {
  level = levels[each(0..12)]
  town = level.town
  for journey in detours(level) {
    trail = trail_up_to(town, journey, scene_at(journey, end_time(journey)))
    expect trail.leaps.all(leap => leap.beat < journey.beats_driven())
    for beat in 0..journey.beats_driven() {
      (paper, from, to) = (journey.papers[beat + 1], journey.route[beat], journey.route[beat + 1])
      are_neighbors =
        from.side == to.side and from.home.y == to.home.y and (from.home.x - to.home.x).abs() == 1
      found = trail.leaps.first_where(leap => leap.beat == beat)
      expect (found is none) == are_neighbors
      leap = found else continue
      expect once_folded(town, paper, from, leap.from) == Point { x: 100.0, y: 75.0 }
      expect once_folded(town, paper, to, leap.to) == Point { x: 0.0, y: 75.0 }
    }

    mark = trouble_spot(town, journey) else continue
    x = if journey.ending is :stopped(:missed(_)) { 100.0 } else { 50.0 }
    last_paper = journey.papers[journey.beats_driven()]
    expect once_folded(town, last_paper, journey.last_face(), mark) == Point { x, y: 75.0 }
  }
}
