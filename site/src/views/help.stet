// The rules, with pictures that are stills from real runs.
import icons { Icon }
import widgets/dialog
import widgets/shortcuts
import ../drawing/scene { move_share, scene_at }
import ../rules/journey { drive }
import ../rules/notation { read_plan }
import ../rules/town { Town }
import ../state/commands { Command }
import ../state/screen
import ./folded_town { FoldedTown }

const river_town = Town(["t~~c", "D~~h"])
const two_sided_town = Town(["tcf.", "D..s"], back: ["...t", "...h"])

pub view Help() {
  var is_open = false

  <button class="opener plain" aria-label="How to play" on.click={@is_open = true}>
    <Icon name={icons.book_open}/>
    <span>"How to play"</span>
  </button>
  if @is_open {
    <dialog.Dialog class="help" aria-label="The rules" on.close={@is_open = false}>
      <header>
        <h2>"How to play"</h2>
        <button class="primary" on.click={@is_open = false}>
          if screen.current == :town { "Back to town" } else { "Back to the workshop" }
        </button>
      </header>
      <Rules/>
    </dialog.Dialog>
  }
}

view Rules() {
  <p>
    "The van only drives straight ahead, and it has to pass every blue house. "
    "In each beat of the timeline the paper can make one move, and then the van drives one square."
  </p>
  <div class="figures">
    <Still town={river_town} plan="DB">
      <strong>"Pleat."</strong>
      " Drag a grid line onto another, an even number of squares away. What's beyond it rides along."
    </Still>
    <Still town={two_sided_town} plan="EC">
      <strong>"Flap."</strong>
      " Drag an edge inward to bring up the pink back of the map, mirrored."
    </Still>
    <Still town={two_sided_town} plan="EA">
      <strong>"Mind the van."</strong>
      " A move that would cover it, or turn it over, stops the run."
    </Still>
  </div>
  <ul>
    <li>"Streets join only if their ends meet exactly, in the same lane, on top of the paper."</li>
    <li>"Unfold opens the latest fold, and counts as a move. The van stays on its square."</li>
    <li>
      "Choose a beat to see the town as that beat begins, or End to see how the plan leaves it. "
      "Drag a move to another beat to reschedule it."
    </li>
    <li>
      "The fuel lasts as long as the timeline. Finish at par, the fewest moves there can be, for a gold stamp. "
      "Moves after the beat of the last delivery aren't played, and don't count against par."
    </li>
  </ul>
  <h3>"The workshop"</h3>
  <p>
    "Open the "
    <strong>"Workshop"</strong>
    " from the header to make a town of your own, on a blank sheet or a copy of any town. "
    "Paint both sides with the mouse, a finger, or the arrow keys and Enter. "
    <strong>"Check"</strong>
    " finds its par, and if that's 1 to 5 you can play it like any other, and "
    <strong>"Share"</strong>
    " it with a link."
  </p>
  <details>
    <summary>"Keys"</summary>
    <shortcuts.Sheet commands={Command.all.map(command => command.shortcut())}/>
  </details>
}

view Still(town: Town, plan: Str, children: view()) {
  example = drive(town, read_plan(plan))

  <figure>
    <svg viewBox="-25 -70 450 295" aria-hidden="true">
      <FoldedTown
        town={town}
        shown={scene_at(example, 0.74 * move_share)}
        visited={[]}
        mood={if example.ending == :stopped(:covered) { :alarmed } else { :parked }}
      />
    </svg>
    <figcaption>children()</figcaption>
  </figure>
}
