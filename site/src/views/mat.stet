// The cutting mat, where the town is folded and the van drives.
import page
import ../drawing/pose { Point, Pose, square_size }
import ../drawing/scene { Scene }
import ../state/game
import ../state/hand
import ./folded_town { FoldedTown, Mood }
import ./markings { Diagram, Grid, NearestLines, Pins }

// These are distances from the sheet's edges, in the drawing's units.
const margin = 62.0
const narrow_margin = 26.0
const grip_margin = 20.0

live width = F64(game.level.town.width) * square_size
live height = F64(game.level.town.height) * square_size

live shown = match hand.pulled {
  some(swing) => Scene { ..game.showing, pose: Pose { paper: game.paper_in_hand, swing } }
  none => game.showing
}

live mood: Mood = match game.phase {
  :driving => :running
  :ended => if game.outlook.ending == :delivered { :parked } else { :alarmed }
  :planning => if game.selected > game.outlook.beats_driven() { :left_behind } else { :parked }
}

// The drawing needn't fill its element, so this measures the pointer against a shape inside it.
fn locate(event: PointerEvent) -> Point {
  area = page.rect("#grip") else panic("the grip is always drawn")
  scale = (@width + 2.0 * grip_margin) / area.width
  Point {
    x: (event.client_x - area.x) * scale - grip_margin,
    y: (event.client_y - area.y) * scale - grip_margin,
  }
}

fn take_hold(event: PointerEvent) {
  if event.button == 0 { hand.take_hold(event.id, locate(event)) }
}

pub view Mat() {
  <svg
    id="mat"
    viewBox="{-margin} {-margin} {@width + margin + narrow_margin} {@height + margin + narrow_margin}"
    role="group"
    aria-label="The folded town"
    on.pointermove={hand.pull_to(event.id, locate(event))}
    on.pointerup={hand.release(event.id)}
    on.pointercancel={hand.let_go()}
  >
    <Grid/>
    <FoldedTown
      town={game.level.town}
      shown={@shown}
      visited={game.outlook.route[..@shown.driven + 1]}
      mood={@mood}
    />
    <Diagram/>
    <Grip/>
    <Pins on.grab={take_hold(value)}/>
  </svg>
}

// A clear sheet over the town, which keeps the pointer while the squares move underneath it.
view Grip() {
  var hover: Point? = none

  if @hover is some(at) and hand.pulled is none and game.phase == :planning {
    <NearestLines at={at}/>
  }
  <rect
    id="grip"
    class.ready={game.can_add_move}
    x={-grip_margin}
    y={-grip_margin}
    width={@width + 2.0 * grip_margin}
    height={@height + 2.0 * grip_margin}
    on.pointerdown={take_hold(event)}
    on.pointermove={@hover = if event.touch { none } else { locate(event) }}
    on.pointerleave={@hover = none}
  />
}
