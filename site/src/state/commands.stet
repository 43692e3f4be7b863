// What the buttons and the keys can do, so that the two always agree.
import widgets/shortcuts
import ./game
import ./hand
import ./hints
import ./planner
import ./playhead

pub table Command | label: Str                 | keys: Str     | repeats_when_held: Bool {
  engine          | "Start or stop the engine" | "s"           | false
  previous_beat   | "Go to the beat before"    | "left"        | true
  next_beat       | "Go to the beat after"     | "right"       | true
  unfold          | "Unfold here"              | "u"           | false
  remove          | "Remove this beat's move"  | "backspace"   | false
  earlier         | "Make this move earlier"   | "shift+left"  | true
  later           | "Make this move later"     | "shift+right" | true
  let_go          | "Let go of the paper"      | "escape"      | false
  undo            | "Undo"                     | "mod+z"       | true
  redo            | "Redo"                     | "mod+shift+z" | true
  clear           | "Clear"                    | "c"           | false
  hint            | "Hint"                     | "h"           | false
}

pub fn Command.shortcut(self) -> shortcuts.Command<Command> {
  shortcuts.Command { id: self, label: @label, keys: @keys }
}

pub fn is_available(command: Command) -> Bool {
  match command {
    :engine | :previous_beat | :next_beat | :let_go => true
    :unfold => planner.can_add_move and playhead.paper_in_hand.allows(:unfold)
    :remove | :earlier | :later => playhead.phase != :driving and playhead.selected_move is not none
    :undo => planner.can_undo
    :redo => planner.can_redo
    :clear => game.plan.move_count() > 0
    :hint => hints.has_more
  }
}

pub fn perform(command: Command) {
  if not is_available(command) { return }
  match command {
    :engine => if playhead.phase == :driving {
      playhead.stop_engine()
    } else {
      playhead.start_engine()
    }
    :previous_beat => playhead.select(playhead.selected - 1)
    :next_beat => playhead.select(playhead.selected + 1)
    :unfold => planner.add_move(:unfold)
    :remove => planner.remove_move(playhead.selected)
    :earlier => planner.reschedule(playhead.selected, playhead.selected - 1)
    :later => planner.reschedule(playhead.selected, playhead.selected + 1)
    :let_go => hand.let_go()
    :undo => planner.undo_edit()
    :redo => planner.redo_edit()
    :clear => planner.clear_plan()
    :hint => hints.show_next()
  }
}
