// The count of moves, and the buttons that change the plan.
import icons { Icon }
import ../state/game

pub view Tools() {
  can_unfold = game.can_add_move and game.paper_in_hand.allows(:unfold)

  <div class="tools">
    <h2>"Timeline"</h2>
    <p id="budget">
      "{game.plan.move_count()} of {game.plan.limit} moves · par {game.level.par()}"
    </p>
    <button class="small" disabled={not can_unfold} on.click={game.add_move(:unfold)}>
      <Icon name={icons.map}/>
      "Unfold here"
    </button>
  </div>
}
