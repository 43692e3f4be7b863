// The player's edits to the plan, and Undo and Redo of them.
import extra/undo
import ../rules/paper { Move }
import ../rules/plan { Plan }
import ./game
import ./playhead

data UndoStep { plan: Plan, selected: Int }

var history = undo.History<UndoStep>.new()

pub live can_undo = @history.can_undo()
pub live can_redo = @history.can_redo()
pub live can_add_move = playhead.phase != :driving and game.plan.has_room_at(playhead.selected)

// Plans a move for the selected beat, and goes on to the next beat to show what it did. A drag has
// already shown some of the move.
pub fn add_move(move: Move, already_done: F64 = 0.0) {
  if not @can_add_move or not playhead.paper_in_hand.allows(move) { return }
  change_plan(it => it.put(playhead.selected, move))
  playhead.play_on(already_done)
}

pub fn remove_move(beat: Int) {
  change_plan(it => it.remove(beat))
  playhead.jump_to(beat)
}

// If the other beat has a move too, they trade places.
pub fn reschedule(beat: Int, other: Int) {
  if not 0 <= other < game.plan.slots.size { return }
  change_plan(it => it.swap(beat, other))
  playhead.jump_to(other)
}

pub fn clear_plan() {
  change_plan(it => it.replace_with([]))
  playhead.jump_to(0)
}

pub fn undo_edit() {
  var step = current_step()
  if @history.undo(edit step) { restore(step) }
}

pub fn redo_edit() {
  var step = current_step()
  if @history.redo(edit step) { restore(step) }
}

pub fn forget_edits() { @history.clear() }

fn current_step() -> UndoStep { UndoStep { plan: game.plan, selected: playhead.selected } }

fn change_plan(change: fn(edit Plan)) {
  var changed = copy game.plan
  change(edit changed)
  if changed == game.plan { return }
  @history.record(current_step())
  game.save_plan(changed)
}

fn restore(step: UndoStep) {
  game.save_plan(step.plan)
  playhead.jump_to(step.selected)
}
