// A plan and a stamp, and which sheets count as the puzzle that they were earned in.
import json { Json }
import ./layout { Layout }
import ./paper { Move }
import ./score { moves_to_win }
import ./town { Town }

// `sheet` is the layout that the plan was last offered on, and `par` is that layout's.
pub data Earnings { sheet: Layout, par: Int, plan: List<Move?>, fewest_moves: Int? }
pub Earnings is Json

// `moves` is how many the plan took to win on another sheet. If it didn't win, any sheet will do.
pub fn does_as_well(plan: [Move?], moves: Int?, town: Town) -> Bool {
  most = moves else return true
  moves_to_win(town, plan) is some(played) and played <= most
}

// Whether this is the same puzzle, though its scenery and its size may differ.
pub fn Earnings.belong_to(self, layout: Layout, par: Int) -> Bool {
  layout.skeleton() == @sheet.skeleton()
    and par == @par
    and does_as_well(@plan, moves_to_win(@sheet.town(), @plan), layout.town())
}

// Both plans are tried. Otherwise an empty one could replace a plan that wins at only one size, and
// the stamp of that plan could then go to any.
pub fn Earnings.share_puzzle(self, other: Earnings) -> Bool {
  @belong_to(other.sheet, other.par) and other.belong_to(@sheet, @par)
}
