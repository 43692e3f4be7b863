// The cutting mat, where the town is folded and the van drives.
import ../drawing/pose { Point, Pose, square_size }
import ../drawing/scene { Scene }
import ../state/game
import ../state/hand { grip_margin }
import ../state/planner
import ../state/playhead
import ./folded_town { FoldedTown, Mood, VanOutline }
import ./markings { Diagram, Grid, LiftedLine, NearestLines, Pins }

// These are distances from the sheet's edges, in the drawing's units.
const margin = 62.0
const narrow_margin = 26.0

live width = F64(game.level.town.width) * square_size
live height = F64(game.level.town.height) * square_size

live shown = match hand.pulled {
  some(swing) => Scene { ..playhead.showing, pose: Pose { paper: playhead.paper_in_hand, swing } }
  none => playhead.showing
}

live mood: Mood = match playhead.phase {
  :driving => :running
  :ended => if playhead.has_won { :parked } else { :alarmed }
  :planning => if playhead.selected > game.outlook.beats_driven() { :left_behind } else { :parked }
}

pub view Mat() {
  var hover: Point? = none

  <svg
    id="mat"
    viewBox="{-margin} {-margin} {@width + margin + narrow_margin} {@height + margin + narrow_margin}"
    role="group"
    aria-label="The folded town"
    on.pointermove={hand.pull_to(event)}
    on.pointerup={hand.release(event)}
    on.pointercancel={hand.let_go()}
  >
    <Grid/>
    <Grip hover={edit @hover}/>
    <Pins on.grab={hand.take_hold(value)}/>
    <FoldedTown
      town={game.level.town}
      shown={@shown}
      visited={game.outlook.route[..@shown.driven + 1]}
      mood={@mood}
    />
    if playhead.phase == :planning and @shown.is_van_hidden() { <VanOutline shown={@shown}/> }
    <Diagram/>
    <LiftedLine/>
    if @hover is some(at) and hand.pulled is none and playhead.phase == :planning {
      <NearestLines at={at}/>
    }
  </svg>
}

// A clear sheet under the town and its letters, which keeps the pointer while the squares move.
view Grip(edit hover: Point?) {
  <rect
    id="grip"
    class.ready={planner.can_add_move}
    x={-grip_margin}
    y={-grip_margin}
    width={@width + 2.0 * grip_margin}
    height={@height + 2.0 * grip_margin}
    on.pointerdown={hand.take_hold(event)}
    on.pointermove={@hover = if event.touch { none } else { hand.locate(event) }}
    on.pointerleave={@hover = none}
  />
}
