// The plan, a beat at a time, and the button that runs it.
import icons { Icon }
import ../rules/notation { describe, line_name }
import ../rules/paper { Move }
import ../state/commands { perform }
import ../state/game
import ./tools { Tools }

pub view Timeline() {
  <section class="timeline paper" aria-label="Timeline">
    <Tools/>
    <ol>
      for beat, move in game.plan.slots key beat { <Slot beat={beat} move={move}/> }
    </ol>
    <Ignition/>
  </section>
}

view Ignition() {
  is_driving = game.phase == :driving

  <button class="ignition primary" on.click={perform(:engine)}>
    <Icon name={if is_driving { icons.square } else { icons.key_round }}/>
    if is_driving { "Stop the engine" } else { "Start the engine" }
  </button>
}

view Slot(beat: Int, move: Move?) {
  played = (game.time - F64(beat)).clamp(0.0, 1.0)
  is_selected = beat == game.selected
  has_failed = is_selected and game.phase == :ended and game.outlook.ending is :stopped(_)
  contents = move.map(describe) else "no move"

  <li class.failed={has_failed}>
    <div class="progress"><div style.width="{played * 100.0}%"></div></div>
    <button
      class="slot plain"
      class.filled={move is not none}
      aria-label="Beat {beat + 1}: {contents}"
      aria-pressed={is_selected and game.phase != :driving}
      on.click={game.select(beat)}
    >
      <small>"{beat + 1}"</small>
      if move is some(planned) { <MoveLabel move={planned}/> }
    </button>
    if move is not none {
      <button
        class="remove plain"
        aria-label="Remove the move in beat {beat + 1}"
        on.click={game.remove_move(beat)}
      >
        <Icon name={icons.x}/>
      </button>
    }
    if beat < game.hinted_beats and game.level.solution[beat] is some(hinted) {
      <p class="tip" role="status"><span>"Hint: "</span>{short_name(hinted)}</p>
    }
  </li>
}

view MoveLabel(move: Move) {
  icon = match move {
    :fold(made) => if made.axis == :x { icons.fold_horizontal } else { icons.fold_vertical }
    :unfold => icons.map
  }

  <Icon name={icon}/>
  <span>{short_name(move)}</span>
}

fn short_name(move: Move) -> Text {
  :fold(made) = move else return "Unfold"
  "{line_name(made.axis, made.from)} → {line_name(made.axis, made.to)}"
}
