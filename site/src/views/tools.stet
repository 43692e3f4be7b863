// The count of moves, and the buttons that change the plan.
import icons { Icon }
import ../state/commands { Command, is_available, perform }
import ../state/game

pub view Tools() {
  <div class="tools">
    <h2>"Timeline"</h2>
    <p id="budget">
      "{game.plan.move_count()} of {game.plan.limit} moves · par {game.level.par()}"
    </p>
    <div class="buttons">
      <Tool command={:unfold}><Icon name={icons.map}/></Tool>
      <Tool command={:undo}><Icon name={icons.undo_2}/></Tool>
      <Tool command={:redo}><Icon name={icons.redo_2}/></Tool>
      <Tool command={:clear}><Icon name={icons.eraser}/></Tool>
      <Tool command={:hint}><Icon name={icons.lightbulb}/></Tool>
    </div>
  </div>
}

view Tool(command: Command, children: view()) {
  <button
    class="small {command.name}"
    class.ghost={command != :unfold}
    aria-label={command.label}
    disabled={not is_available(command)}
    on.click={perform(command)}
  >
    children()
    <span>{command.label}</span>
  </button>
}
