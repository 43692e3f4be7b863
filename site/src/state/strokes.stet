// Tells which presses and drags on a drawing are meant to paint it: a click, a tap, or a stroke of
// the held mouse or one finger.
import page
import ../drawing/pose { Point, square_size }
import ../drawing/stroke { face_at, faces_between }
import ../rules/paper { Face }
import ../rules/town { Town }
import ./editor
import ./pointer

// How far sideways a finger slides, in the screen's pixels, before it's painting and not scrolling.
const least_slide = 12.0

// A pointer that's down, and the last square that it was over.
data Stroke { press: PointerEvent, last: Face?, is_painting: Bool = false }

fn has_slid_sideways(press: PointerEvent, event: PointerEvent) -> Bool {
  (dx, dy) = (event.client_x - press.client_x, event.client_y - press.client_y)
  dx.abs() >= max(least_slide, dy.abs())
}

fn face_under(town: Town, event: PointerEvent) -> Face? {
  sheet = page.rect("#canvas .backing") else panic("the sheet is always drawn")
  scale = F64(town.width) * square_size / sheet.width
  face_at(town, Point {
    x: (event.client_x - sheet.x) * scale,
    y: (event.client_y - sheet.y) * scale,
  })
}

pub helper strokes(town: Town) {
  var stroke: Stroke? = none

  // A press ends in a click, which paints unless the press has been dealt with already.
  var ignores_click = false

  // Whether the mouse has begun a click on the sheet, and hasn't left it since.
  var is_clicking_here = false

  // A finger may be about to scroll, so it paints nothing until it lifts or slides.
  pub fn press(event: PointerEvent, face: Face) {
    if event.button != 0 { return }
    @stroke = Stroke { press: event, last: face }
    @ignores_click = false
  }

  // The mouse paints at once. But the rest of a double click that opened or uncovered the sheet
  // isn't meant for it, and only mousedown, which follows pointerdown, counts the clicks.
  pub fn press_mouse(event: PointerEvent, face: Face) {
    held = @stroke else return
    if event.button != 0 or held.press.touch or held.press.pen { return }
    if event.click_count <= 1 { @is_clicking_here = true }
    @ignores_click = true
    if @is_clicking_here {
      @stroke = Stroke { ..held, is_painting: true }
      editor.dab(face)
    } else {
      @stroke = none
    }
  }

  pub fn slide(event: PointerEvent) {
    held = @stroke else return
    if held.press.id != event.id or editor.brush == :depot { return }
    if not pointer.is_dragging(event) { return release() }
    if not held.is_painting {
      if not has_slid_sideways(held.press, event) { return }
      @ignores_click = true
      if held.last is some(first) { editor.dab(first) }
    }

    reached = face_under(town, event)
    if reached is some(face) {
      for passed in faces_between(held.last else face, face) { editor.paint(passed) }
    }

    @stroke = Stroke { ..held, last: reached, is_painting: true }
  }

  pub fn release() { @stroke = none }

  pub fn click(face: Face) {
    if not replace(edit @ignores_click, false) { editor.dab(face) }
  }

  pub fn leave_sheet() { @is_clicking_here = false }
}
