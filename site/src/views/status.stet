// The line under the mat, which says what to do next or how the run ended.
import ../drawing/report { report_on }
import ../state/game

pub view Status() {
  has_ended = game.phase == :ended
  has_won = has_ended and game.outlook.ending == :delivered

  <div class="notice" class.won={has_won} class.lost={has_ended and not has_won}>
    <p id="status" role="status">
      match game.phase {
        :planning => <Advice/>
        :driving => "The van is driving straight ahead."
        :ended => <Verdict/>
      }
    </p>
  </div>
}

view Verdict() {
  told = report_on(game.outlook, game.plan.slots, game.level.par())

  <strong>{told.headline}</strong>
  " {told.detail}"
}

view Advice() {
  <strong>"Beat {game.selected + 1}."</strong>
}
