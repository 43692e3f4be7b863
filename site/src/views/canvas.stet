// Both sides of the town that's being drawn, which take paint from the mouse, a finger or the keys.
import page
import ../drawing/pose { Point, square_size }
import ../drawing/stroke { face_at, faces_between, neighbor }
import ../drawing/trail { corner_of }
import ../rules/fold { Cell }
import ../rules/layout { Layout }
import ../rules/paper { Face, Side }
import ../state/editor
import ../state/pointer
import ./brushes { brush_name }
import ./flat_sheet { Caption, FlatSide, Letters, view_box }

// How far sideways a finger slides, in the screen's pixels, before it's painting and not scrolling.
const least_slide = 12.0

// A pointer that's down, and the last square that it was over.
data Stroke { press: PointerEvent, last: Face? }

fn id_of(face: Face) -> HtmlName { "at-{face.side.name}-{face.home.x}-{face.home.y}" }

table arrow(key: Str) -> (Int, Int)? {
  "ArrowLeft"  => (-1, 0)
  "ArrowRight" => (1, 0)
  "ArrowUp"    => (0, -1)
  "ArrowDown"  => (0, 1)
  else         => none
}

pub view Canvas(layout: Layout) {
  var stroke: Stroke? = none
  var has_painted = false

  // Whether the mouse has begun a click on the sheet, and hasn't left it since.
  var is_clicking_here = false

  // The one square that Tab stops at.
  var cursor = Face { home: Cell { x: 0, y: 0 } }

  live town = layout.town()
  live width = F64(layout.columns) * square_size
  live tab_stop = Face {
    ..@cursor,
    home: Cell {
      x: min(@cursor.home.x, layout.columns - 1),
      y: min(@cursor.home.y, layout.rows - 1),
    },
  }

  fn dab(face: Face) {
    editor.begin_step()
    editor.paint(face)
  }

  // A finger may be about to scroll, so it paints nothing until it lifts or slides.
  fn press(event: PointerEvent, face: Face) {
    if event.button != 0 { return }
    @stroke = Stroke { press: event, last: face }
    @has_painted = false
  }

  // The mouse paints at once. But the rest of a double click that opened or uncovered the sheet
  // isn't meant for it, and only mousedown, which follows pointerdown, counts the clicks.
  fn press_mouse(event: PointerEvent, face: Face) {
    held = @stroke else return
    if event.button != 0 or held.press.touch or held.press.pen { return }
    if event.click_count <= 1 { @is_clicking_here = true }
    @has_painted = true
    if @is_clicking_here { dab(face) } else { @stroke = none }
  }

  fn slide(event: PointerEvent) {
    held = @stroke else return
    if held.press.id != event.id or editor.brush == :depot { return }
    if not pointer.is_dragging(event) {
      @stroke = none
      return
    }

    if not @has_painted {
      (dx, dy) = (event.client_x - held.press.client_x, event.client_y - held.press.client_y)
      if dx.abs() < max(least_slide, dy.abs()) { return }
      @has_painted = true
      if held.last is some(first) { dab(first) }
    }

    sheet = page.rect("#canvas .backing") else panic("the sheet is always drawn")
    scale = @width / sheet.width
    at = Point { x: (event.client_x - sheet.x) * scale, y: (event.client_y - sheet.y) * scale }
    reached = face_at(@town, at)
    if reached is some(face) {
      for passed in faces_between(held.last else face, face) { editor.paint(passed) }
    }

    @stroke = Stroke { ..held, last: reached }
  }

  fn move_cursor(event: KeyEvent, from: Face) {
    (dx, dy) = arrow(event.key) else return
    event.prevent_default()
    if neighbor(@town, from, dx, dy) is some(next) { Window.focus(id_of(next)) }
  }

  <svg
    id="canvas"
    viewBox={view_box(@town)}
    role="group"
    aria-label="Both sides of the sheet"
    on.pointermove={slide(event)}
    on.pointerup={@stroke = none}
    on.pointercancel={@stroke = none}
    on.pointerleave={@is_clicking_here = false}
  >
    <g aria-hidden="true">
      for side in Side.all {
        <Caption town={@town} side={side}/>
        <FlatSide town={@town} side={side}/>
        <Letters town={@town} side={side}/>
      }
    </g>
    for face in layout.faces() key face {
      corner = corner_of(@town, face)
      tile = layout.tile_at(face)
      <rect
        id={id_of(face)}
        class="spot"
        class.hole={tile is none}
        x={corner.x + 2.0}
        y={corner.y + 2.0}
        width="96"
        height="96"
        role="button"
        tabindex={if face == @tab_stop { 0 } else { -1 }}
        aria-label="{brush_name(tile)}, {face.side.name}, row {face.home.y + 1}, column {face.home.x + 1}"
        on.focus={@cursor = face}
        on.pointerdown={press(event, face)}
        on.mousedown={press_mouse(event, face)}
        on.pointermove={}
        on.click={if not replace(edit @has_painted, false) { dab(face) }}
        on.keydown={move_cursor(event, face)}
        on.keydown.enter={dab(face)}
        on.keydown.space.prevent={dab(face)}
      />
    }
  </svg>
}
