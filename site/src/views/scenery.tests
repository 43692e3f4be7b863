// These tests measure the streets where Chromium draws them, after every transform and style.
import test_tabs { BrowserTab, css }
import ../helpers { open_plan, slot }
import ../rules/beat { lane_on_mat }
import ../rules/fold { Cell }
import ../rules/journey { drive }
import ../rules/levels { levels }
import ../rules/notation { write_plan }
import ../rules/paper { Side }
import ../rules/town { Lane }

with test_tabs

// A shape's two ends, its height and how far down its middle is, in hundredths of a square.
data Shape { left: Int, right: Int, middle: Int, height: Int }

// Measures from the flat sheet's top left corner. `origin` is a shape that's `margin` larger than
// the sheet on every side.
fn measure(tab: BrowserTab, selector: Str, origin: Str, margin: F64, town: Town) -> List<Shape> {
  frame = tab.bounding_boxes(css(origin))[0]
  scale = (F64(town.width) * 100.0 + 2.0 * margin) / frame.width
  tab.bounding_boxes(css(selector)).map(box => Shape {
    left: whole((box.x - frame.x) * scale - margin),
    right: whole((box.x + box.width - frame.x) * scale - margin),
    middle: whole((box.y + box.height / 2.0 - frame.y) * scale - margin),
    height: whole(box.height * scale),
  })
}

fn whole(length: F64) -> Int {
  length.round().to_int() else panic("a shape has a finite size")
}

fn on_mat(tab: BrowserTab, selector: Str, town: Town) -> List<Shape> {
  measure(tab, "#mat :is({selector})", "#grip", 20.0, town)
}

fn on_copy(tab: BrowserTab, selector: Str, town: Town) -> List<Shape> {
  measure(tab, "#copy :is({selector})", "#copy .backing", 0.0, town)
}

// A street shows on a cell only if no square's ground is painted there after it.
fn street_seen(painted: [Shape], x: Int, top: Int) -> Shape? {
  last = try painted.last_where(shape => {
    shape.left < x * 100 + 50 < shape.right and top < shape.middle < top + 100
  })

  if last.height < 50 { last } else { none }
}

fn street(x: Int, top: Int, lane: Lane?) -> Shape? {
  middle = top + (if (try lane) == :high { 25 } else { 75 })
  Shape { left: x * 100, right: x * 100 + 100, middle, height: 26 }
}

test "the drawbridge's high street is mirrored, and meets the low ones on both banks" {
  tab = open_plan("Drawbridge", ". PR")
  tab.set_reduced_motion(true)
  tab.click(slot(3))
  painted = on_mat(tab, ".ground, .asphalt", levels[3].town)
  expect street_seen(painted, 1, 100) == Shape { left: 100, right: 200, middle: 175, height: 26 }
  expect street_seen(painted, 2, 100) == Shape { left: 200, right: 300, middle: 175, height: 26 }
  expect street_seen(painted, 3, 100) == Shape { left: 300, right: 400, middle: 175, height: 26 }
}

fn stands_on(wheel: Shape, road: Shape) -> Bool {
  road.left < wheel.left
    and wheel.right < road.right
    and (wheel.middle - road.middle).abs() < road.height / 2
}

test "through every solution, the mat shows the rules' streets, and the van stands on its own" {
  set_time_limit(120s)
  level = levels[each(0..12)]
  (town, journey) = (level.town, drive(level.town, level.solution))
  tab = open_plan(level.name, write_plan(level.solution))
  tab.set_reduced_motion(true)
  for beat, van in journey.route {
    tab.click(slot(beat + 1))
    paper = journey.papers[beat]
    painted = on_mat(tab, ".ground, .asphalt", town)
    for i in 0..town.width * town.height {
      (x, y) = (i % town.width, i / town.width)
      top = paper.surface_at(Cell { x, y })
      lane = if top is some(face) { lane_on_mat(town, paper, face) } else { none }
      expect street_seen(painted, x, y * 100) == street(x, y * 100, lane)
    }

    spot = paper.place(van.home).spot
    road = street_seen(painted, spot.x, spot.y * 100) else panic("the van's street is hidden")
    expect on_mat(tab, ".tire", town).count(wheel => stands_on(wheel, road)) == 2
  }
}

test "the flat copy shows each street in its lane, on both sides" {
  level = levels[each(3, 9)]
  town = level.town
  painted = on_copy(open_plan(level.name, "."), ".ground, .asphalt", town)
  for side in Side.all {
    for home in town.sheet.squares {
      top = home.y * 100 + (if side == :back { town.height * 100 + 90 } else { 0 })
      lane = town.tile(Face { home, side }).lane
      expect street_seen(painted, home.x, top) == street(home.x, top, lane)
    }
  }
}

test "a street on the back shows through in its lane" {
  shapes = on_mat(open_plan("Drawbridge", "."), ".show-through", levels[3].town)
  expect shapes.map(shape => (shape.left, shape.middle)) == [(201, 25), (201, 275), (201, 325)]
}
