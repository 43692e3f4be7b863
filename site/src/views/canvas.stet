// Both sides of the town that's being drawn, which take paint from the mouse, a finger or the keys.
import page
import ../drawing/stroke { neighbor }
import ../drawing/trail { corner_of }
import ../rules/fold { Cell }
import ../rules/layout { Layout }
import ../rules/paper { Face, Side }
import ../rules/town { Town }
import ../state/editor
import ../state/strokes { strokes }
import ./brushes { brush_name }
import ./flat_sheet { Caption, FlatSide, Letters, view_box }

pub view Canvas(layout: Layout) {
  live town = layout.town()
  live painter = strokes(@town)

  <svg
    id="canvas"
    viewBox={view_box(@town)}
    role="group"
    aria-label="Both sides of the sheet"
    on.pointermove={@painter.slide(event)}
    on.pointerup={@painter.release()}
    on.pointercancel={@painter.release()}
    on.pointerleave={@painter.leave_sheet()}
  >
    <Picture town={@town}/>
    <Spots layout={layout} town={@town} painter={@painter}/>
  </svg>
}

view Picture(town: Town) {
  <g aria-hidden="true">
    for side in Side.all {
      <Caption town={town} side={side}/>
      <FlatSide town={town} side={side}/>
      <Letters town={town} side={side}/>
    }
  </g>
}

fn id_of(face: Face) -> HtmlName { "at-{face.side.name}-{face.home.x}-{face.home.y}" }

table arrow(key: Str) -> (Int, Int)? {
  "ArrowLeft"  => (-1, 0)
  "ArrowRight" => (1, 0)
  "ArrowUp"    => (0, -1)
  "ArrowDown"  => (0, 1)
  else         => none
}

fn move_focus(town: Town, from: Face, event: KeyEvent) {
  (dx, dy) = arrow(event.key) else return
  event.prevent_default()
  if neighbor(town, from, dx, dy) is some(next) { Window.focus(id_of(next)) }
}

// A clear button over each square, holes and all.
view Spots(layout: Layout, town: Town, painter: strokes) {
  // The one square that Tab stops at.
  var cursor = Face { home: Cell { x: 0, y: 0 } }
  live tab_stop = Face {
    ..@cursor,
    home: Cell {
      x: min(@cursor.home.x, layout.columns - 1),
      y: min(@cursor.home.y, layout.rows - 1),
    },
  }

  for face in layout.faces() key face {
    corner = corner_of(town, face)
    tile = layout.tile_at(face)

    // Having on.pointermove as well as on.pointerdown, though it's empty, makes a spot keep the
    // pointer that pressed it. So the svg hears the rest of a stroke, even outside its edges.
    <rect
      id={id_of(face)}
      class="spot"
      class.hole={tile is none}
      x={corner.x + 2.0}
      y={corner.y + 2.0}
      width="96"
      height="96"
      role="button"
      tabindex={if face == @tab_stop { 0 } else { -1 }}
      aria-label="{brush_name(tile)}, {face.side.name}, row {face.home.y + 1}, column {face.home.x + 1}"
      on.pointerdown={painter.press(event, face)}
      on.pointermove={}
      on.mousedown={painter.press_mouse(event, face)}
      on.click={painter.click(face)}
      on.focus={@cursor = face}
      on.keydown={move_focus(town, face, event)}
      on.keydown.enter={editor.dab(face)}
      on.keydown.space.prevent={editor.dab(face)}
    />
  }
}
