// How to draw paper that may be partway through a fold. The view is a parallel one from above and a
// little to the side, so each square is its flat picture under one SVG matrix.
import math { pi }
import ../rules/fold { Cell, Fold, Part }
import ../rules/paper { Face, Paper }
import ../rules/town { Lane }

// The side of a square, in the units of the drawings.
pub const square_size = 100.0

// How far down its square the middle of a street is.
pub table lane_y(lane: Lane) -> F64 {
  :high => 25.0
  :low  => 75.0
}

pub data Point { x: F64, y: F64 }

pub fn Point.text(self) -> Text { "{@x.to_fixed(1)} {@y.to_fixed(1)}" }

// A fold that's under way, from open at 0 to flat at 1.
pub data Swing { fold: Fold, closed: F64 }

pub data Pose { paper: Paper, swing: Swing? = none }

// Where something is drawn for each unit that it's lifted, and where its shadow falls.
const toward_eye = Point { x: 0.08, y: -0.3 }
const toward_shadow = Point { x: 0.2, y: 0.12 }

pub fn Pose.part(self, spot: Cell) -> Part { @swing?.fold.part(spot) else :resting }

// Where a point of the paper on this cell is drawn. `right` and `down` run from 0 to 1 across it.
fn Pose.project(self, spot: Cell, right: F64, down: F64, slant: Point = toward_eye) -> Point {
  var x = F64(spot.x) + right, y = F64(spot.y) + down
  part = @part(spot)
  if @swing is some(swing) and part != :resting {
    is_across = swing.fold.axis == :x
    hinged_at = if part == :carried { F64(swing.fold.from) } else if is_across { x } else { y }
    arm = hinged_at - F64(swing.fold.crease())
    shift = arm * ((pi * swing.closed).cos() - 1.0)
    height = arm.abs() * (pi * swing.closed).sin()
    x += height * slant.x + (if is_across { shift } else { 0.0 })
    y += height * slant.y + (if is_across { 0.0 } else { shift })
  }

  Point { x: x * square_size, y: y * square_size }
}

// Where three corners of a square picture are drawn.
pub data Frame { top_left: Point, top_right: Point, bottom_left: Point }

fn Frame.step_to(self, corner: Point) -> Point {
  Point { x: (corner.x - @top_left.x) / square_size, y: (corner.y - @top_left.y) / square_size }
}

pub fn Frame.matrix(self) -> Text {
  (right, down) = (@step_to(@top_right), @step_to(@bottom_left))
  steps = [right.x, right.y, down.x, down.y].map(number => number.to_fixed(3))
  "matrix({steps.join(" ")} {@top_left.text()})"
}

// Where this point of the picture is drawn.
pub fn Frame.point(self, x: F64, y: F64) -> Point {
  (right, down) = (@step_to(@top_right), @step_to(@bottom_left))
  Point { x: @top_left.x + x * right.x + y * down.x, y: @top_left.y + x * right.y + y * down.y }
}

fn cross(a: Point, b: Point) -> F64 { a.x * b.y - a.y * b.x }

fn Frame.is_mirrored(self) -> Bool { cross(@step_to(@top_right), @step_to(@bottom_left)) < 0.0 }

pub fn Frame.contains(self, point: Point) -> Bool {
  (right, down, offset) = (@step_to(@top_right), @step_to(@bottom_left), @step_to(point))
  area = cross(right, down)
  area != 0.0 and [cross(offset, down), cross(right, offset)].all(part => 0.0 <= part / area <= 1.0)
}

pub fn Pose.frame(
  self,
  spot: Cell,
  is_mirrored_x: Bool = false,
  is_mirrored_y: Bool = false,
) -> Frame {
  left = if is_mirrored_x { 1.0 } else { 0.0 }
  top = if is_mirrored_y { 1.0 } else { 0.0 }
  Frame {
    top_left: @project(spot, left, top),
    top_right: @project(spot, 1.0 - left, top),
    bottom_left: @project(spot, left, 1.0 - top),
  }
}

// A frame for something that stands on a square, and isn't mirrored along with it.
pub fn Pose.upright_frame(self, home: Cell) -> Frame {
  spot = @paper.place(home).spot
  flipped_along = if @frame(spot).is_mirrored() { @swing?.fold.axis } else { none }
  @frame(spot, is_mirrored_x: flipped_along == :x, is_mirrored_y: flipped_along == :y)
}

// Whether paper that's in the air is drawn over this point.
pub fn Pose.overhangs(self, point: Point) -> Bool {
  spots = @paper.squares.map(home => @paper.place(home).spot)
  spots.any(spot => @part(spot) != :resting and @frame(spot).contains(point))
}

// The side of a square that's toward the eye.
pub data Piece { face: Face, frame: Frame }

// Squares that lie in one plane and one layer. The outline and the shadow are SVG paths, and `tilt`
// runs from 0 when the panel is level to 1 when it stands on edge.
pub data Panel { pieces: List<Piece> = [], outline: Text = "", shadow: Text = "", tilt: F64 = 0.0 }

fn Pose.outline(self, spot: Cell, slant: Point) -> Text {
  corners = [(0.0, 0.0), (1.0, 0.0), (1.0, 1.0), (0.0, 1.0)]
  points = corners.map(((right, down)) => @project(spot, right, down, slant: slant).text())
  "M{points.join("L")}Z"
}

// The panels in the order to paint them, which is from the mat up.
pub fn Pose.panels(self) -> List<Panel> {
  var by_depth = Map<(Int, Int), Panel>()
  for home in @paper.squares {
    place = @paper.place(home)
    part = @part(place.spot)
    upper = @paper.upper_face(home)
    has_flipped = @frame(place.spot).is_mirrored()
    depth = (Int(part), if has_flipped { -place.layer } else { place.layer })

    edit panel = by_depth.get_or_insert(depth, Panel {})
    panel.pieces.push(Piece {
      face: if has_flipped { upper.other_side() } else { upper },
      frame: @frame(
        place.spot,
        is_mirrored_x: place.is_mirrored_x,
        is_mirrored_y: place.is_mirrored_y,
      ),
    })

    panel.outline += @outline(place.spot, toward_eye)
    panel.shadow += @outline(place.spot, toward_shadow)
    if part == :turned and @swing is some(swing) { panel.tilt = (pi * swing.closed).sin() }
  }

  by_depth.keys().sorted().filter_map(depth => by_depth.get(depth))
}
