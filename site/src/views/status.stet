// The line under the mat, which says what to do next or how the run ended.
import icons { Icon }
import ../drawing/pull { falls_shut }
import ../drawing/report { report_on }
import ../rules/fold { Axis, Line }
import ../rules/levels { levels }
import ../rules/notation { describe, line_name }
import ../state/game
import ../state/hand
import ../state/planner
import ../state/playhead
import ../state/progress
import ../state/screen
import ../state/switching

pub view Status() {
  <div class="notice" class.won={playhead.has_won} class.lost={playhead.has_lost}>
    <p id="status" role="status">
      match playhead.phase {
        :planning => <Advice/>
        :driving => "The van is driving straight ahead."
        :ended => <Verdict/>
      }
    </p>
    if playhead.has_won {
      match game.source {
        :built_in(index) => <Onward from={index}/>
        :own(_, _) => <button class="primary" on.click={screen.show(:my_towns)}>
          "Go to the workshop"<Icon name={icons.arrow_right}/>
        </button>
      }
    }
  </div>
}

// The next town is the first unsolved one after this, going round to the start if need be.
view Onward(from: Int) {
  order = List.filled_by(levels.size, step => (from + step + 1) % levels.size)

  if order.first_where(index => progress.stamp(levels[index]) == :unsolved) is some(next) {
    <button class="primary" on.click={switching.open_level(:built_in(next))}>
      "Next town"<Icon name={icons.arrow_right}/>
    </button>
  } else {
    <strong>"Every town has had its parcels. Thank you, driver!"</strong>
  }
}

view Verdict() {
  told = report_on(game.outlook, game.plan.slots, game.level.par())

  <strong>{told.headline}</strong>
  " {told.detail}"
}

// A cover is plain to see on the mat, so unlike a miss or a jam, it doesn't wait for the engine.
live is_past_cover =
  game.outlook.ending == :stopped(:covered) and playhead.selected > game.outlook.beats_driven()

view Advice() {
  <strong>
    if playhead.is_at_end { "End." } else { "Beat {playhead.selected + 1}." }
  </strong>
  if @is_past_cover {
    " The van would be covered in beat {game.outlook.beats_driven() + 1}."
  }
  " {advice()}"
}

fn advice() -> Text {
  if hand.pulled is some(swing) {
    verb = if falls_shut(swing) { "Let go" } else { "Keep pulling" }
    "{verb} to {describe(:fold(swing.fold))}."
  } else if hand.lifted is some((axis, line)) {
    "{refusal(axis, line)}Now choose the line to lay {line_name(axis, line)} on."
  } else if playhead.selected >= game.outlook.beats_driven() and game.outlook.ending == :delivered {
    "That's everyone. Start the engine!"
  } else if @is_past_cover {
    "Change that move, or remove it."
  } else if playhead.selected > game.outlook.beats_driven() {
    "The van won't get past beat {game.outlook.beats_driven() + 1}. Start the engine to see why."
  } else if playhead.is_at_end {
    "This is how the plan leaves the town. Choose a beat to change it, or start the engine."
  } else if playhead.selected_move is some(move) {
    "The plan is to {describe(move)}. A new move here will replace that."
  } else if not planner.can_add_move {
    "You have no moves left. Remove one, or start the engine."
  } else {
    "Drag the paper to fold it, or press two letters. Then choose another beat, or start the engine."
  }
}

// Why the line that was lifted before couldn't land on this one. The paper reaches them both, which
// leaves just two reasons.
fn refusal(axis: Axis, line: Line) -> Text {
  (first_axis, first_line) = hand.refused else return ""
  (first, second) = (line_name(first_axis, first_line), line_name(axis, line))
  reason = if first_axis == axis { "are an odd distance apart" } else { "cross" }
  "{first} and {second} {reason}, so {first} can't land there. "
}
