// The cutting mat, where the town is folded and the van drives.
import ../drawing/pose { square_size }
import ../state/game
import ./folded_town { FoldedTown, Mood }
import ./markings { Diagram, Grid, Pins }

// The room around the sheet, in the drawing's units.
const margin = 62.0
const bottom_margin = 14.0

live width = F64(game.level.town.width) * square_size + 2.0 * margin
live height = F64(game.level.town.height) * square_size + margin + bottom_margin

live mood: Mood = match game.phase {
  :driving => :running
  :ended => if game.outlook.ending == :delivered { :parked } else { :alarmed }
  :planning => if game.selected > game.outlook.beats_driven() { :left_behind } else { :parked }
}

pub view Mat() {
  visited = game.outlook.route[..game.showing.driven + 1]

  <svg
    id="mat"
    viewBox="{-margin} {-margin} {@width} {@height}"
    role="group"
    aria-label="The folded town"
  >
    <Grid/>
    <FoldedTown town={game.level.town} shown={game.showing} visited={visited} mood={@mood}/>
    <Diagram/>
    <Pins/>
  </svg>
}
