// Hints give away the open town's solution, a move at a time.
import ./game

// The solution's moves are shown in the beats before this one.
pub var shown_beats = 0

live beats_to_next = game.level.solution[@shown_beats..].find_where(slot => slot is not none)
pub live has_more = @beats_to_next is not none

pub fn show_next() {
  if @beats_to_next is some(skipped) { @shown_beats += skipped + 1 }
}

pub fn hide() { @shown_beats = 0 }
