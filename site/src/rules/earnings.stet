// A plan and a stamp, and which sheets count as the puzzle that they were earned in.
import ./layout { Layout }
import ./paper { Move }
import ./score { moves_to_win }
import ./town { Town }

// The latest plan, and the best run, which gives the stamp. A plan that has been cleared still has
// its slots, so one with none was never made.
pub data Earnings { plan: List<Move?> = [], fewest_moves: Int? = none }

pub fn Earnings.note_win(edit self, moves: Int) {
  @fewest_moves = min(moves, @fewest_moves else moves)
}

// Takes the later plan, if one was made, and the better run.
pub fn Earnings.catch_up(edit self, later: Earnings) {
  claim @plan == if later.plan == [] { old @plan } else { later.plan }
  claim if later.fewest_moves is some(moves) { @fewest_moves is some(best) and best <= moves }

  if not later.plan.is_empty() { @plan = later.plan }
  if later.fewest_moves is some(moves) { @note_win(moves) }
}

// Earnings, with the sheet that they were last offered on and that sheet's par.
pub data Memory { sheet: Layout, par: Int, earnings: Earnings }

// `moves` is how many the plan took to win on another sheet. If it didn't win, any sheet will do.
pub fn does_as_well(plan: [Move?], moves: Int?, town: Town) -> Bool {
  most = moves else return true
  moves_to_win(town, plan) is some(played) and played <= most
}

// Whether this is the same puzzle, though its scenery and its size may differ.
pub fn Memory.fits(self, layout: Layout, par: Int) -> Bool {
  plan = @earnings.plan
  layout.skeleton() == @sheet.skeleton()
    and par == @par
    and does_as_well(plan, moves_to_win(@sheet.town(), plan), layout.town())
}

// Both plans are tried. Otherwise an empty one could replace a plan that wins at only one size, and
// the stamp of that plan could then go to any.
pub fn Memory.shares_puzzle(self, other: Memory) -> Bool {
  @fits(other.sheet, other.par) and other.fits(@sheet, @par)
}
