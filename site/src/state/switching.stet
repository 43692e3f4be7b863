// Opens a town in the game, and keeps up with what the workshop or another tab does to it.
import widgets/toasts
import ./game
import ./hints
import ./planner
import ./playhead
import ./progress { Source }
import ./screen

pub fn open_level(source: Source) {
  if progress.level_of(source) is none { return }
  screen.show(:town)
  progress.record_opening(source)
  switch_to(source)
}

pub fn open_own_town(id: Str) {
  if progress.own_source(id) is some(source) { open_level(source) }
}

fn switch_to(source: Source) {
  if source == game.source { return }
  hints.hide()
  planner.forget_edits()
  game.load(source)
  playhead.start_afresh()
}

// Leaves the workshop. If the town has been put away, a reload should open the one in its place.
pub fn come_back() {
  screen.show(:town)
  if game.saved_level is none { progress.record_opening(progress.last_built_in()) }
}

// A town from the workshop can be renamed, decorated, redrawn or deleted, in this tab or another.
// This waits until the workshop is left, since Undo may yet bring the town back.
task follow_own_town {
  run while screen.current == :town
  restart on game.saved_level

  if game.saved_level is some(level) {
    // A sheet of another size folds differently, so a run of the old one means nothing.
    if level.town.sheet != game.level.town.sheet { playhead.jump_to(playhead.selected) }
    game.show_level(level)
  } else {
    toasts.show(
      "“{game.level.name}” was changed or deleted in the workshop, so it has been put away."
    )

    // Nobody may be using this tab, so it saves nothing.
    switch_to(progress.last_built_in())
  }
}

// Another tab may edit this town's plan. A run of the old plan then means nothing, and Undo would
// erase that tab's work. It may also have resized the town, so that this tab's edit wasn't saved.
task follow_other_tabs {
  restart on game.saved_plan, game.plan

  if game.saved_plan == game.plan { return }
  planner.forget_edits()
  game.reload_plan()
  if game.saved_level is none {
    // A draft may pass again as another puzzle, with the same squares and par.
    hints.hide()
    playhead.jump_to(0)
  } else {
    playhead.jump_to(playhead.selected)
  }
}
