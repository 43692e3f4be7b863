// What the buttons and the keys can do, so that the two always agree.
import widgets/shortcuts
import ./game
import ./hand

pub table Command | label: Str                 | keys: Str     | repeats_when_held: Bool {
  engine          | "Start or stop the engine" | "s"           | false
  previous_beat   | "Go to the beat before"    | "left"        | true
  next_beat       | "Go to the beat after"     | "right"       | true
  unfold          | "Unfold here"              | "u"           | false
  remove          | "Remove this beat's move"  | "backspace"   | false
  earlier         | "Make this move earlier"   | "shift+left"  | true
  later           | "Make this move later"     | "shift+right" | true
  let_go          | "Let go of the paper"      | "escape"      | false
  undo            | "Undo"                     | "mod+z"       | true
  redo            | "Redo"                     | "mod+shift+z" | true
  clear           | "Clear"                    | "c"           | false
  hint            | "Hint"                     | "h"           | false
}

pub fn Command.shortcut(self) -> shortcuts.Command<Command> {
  shortcuts.Command { id: self, label: @label, keys: @keys }
}

pub fn is_available(command: Command) -> Bool {
  match command {
    :engine | :previous_beat | :next_beat | :let_go => true
    :unfold => game.can_add_move and game.paper_in_hand.allows(:unfold)
    :remove | :earlier | :later => game.phase != :driving and game.selected_move is not none
    :undo => game.history.can_undo()
    :redo => game.history.can_redo()
    :clear => game.plan.move_count() > 0
    :hint => game.next_hint is not none
  }
}

pub fn perform(command: Command) {
  if not is_available(command) { return }
  match command {
    :engine => if game.phase == :driving { game.stop_engine() } else { game.start_engine() }
    :previous_beat => game.select(game.selected - 1)
    :next_beat => game.select(game.selected + 1)
    :unfold => game.add_move(:unfold)
    :remove => game.remove_move(game.selected)
    :earlier => game.reschedule(game.selected, game.selected - 1)
    :later => game.reschedule(game.selected, game.selected + 1)
    :let_go => hand.let_go()
    :undo => game.undo_edit()
    :redo => game.redo_edit()
    :clear => game.clear_plan()
    :hint => game.show_hint()
  }
}
