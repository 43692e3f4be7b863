// The plan, a beat at a time, and the button that runs it.
import icons { Icon }
import ../state/game

pub view Timeline() {
  <section class="timeline paper" aria-label="Timeline">
    <Ignition/>
    <ol>
      for beat, _ in game.plan.slots key beat { <Slot beat={beat}/> }
    </ol>
  </section>
}

view Ignition() {
  is_driving = game.phase == :driving

  <button
    class="ignition primary"
    on.click={if is_driving { game.stop_engine() } else { game.start_engine() }}
  >
    <Icon name={if is_driving { icons.square } else { icons.key_round }}/>
    if is_driving { "Stop the engine" } else { "Start the engine" }
  </button>
}

view Slot(beat: Int) {
  played = (game.time - F64(beat)).clamp(0.0, 1.0)
  is_selected = game.phase == :planning and beat == game.selected
  has_failed = game.phase == :ended and game.outlook.ending is :stopped(_) and beat == game.selected

  <li class.failed={has_failed}>
    <div class="progress"><div style.width="{played * 100.0}%"></div></div>
    <button
      class="slot plain"
      aria-label="Beat {beat + 1}"
      aria-pressed={is_selected}
      on.click={game.select(beat)}
    >
      <small>"{beat + 1}"</small>
    </button>
  </li>
}
