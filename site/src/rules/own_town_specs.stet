// The words that the claims about a town are written in. These check the code, so they don't call
// its own tests for the same puzzle, however alike the two look.
part of own_town

// If the plan won before, it still wins, with no more moves played.
spec fn still_wins(plan: [Move?], before: Town, after: Town) -> Bool {
  if moves_to_win(before, plan) is some(moves) {
    moves_to_win(after, plan) is some(now) and now <= moves
  }
}

spec fn stops_winning(town: OwnTown, layout: Layout) -> Bool {
  town.level() is some(level)
    and town.pass is some(pass)
    and not still_wins(pass.earnings.plan, level.town, layout.town())
}

// The plan wins on the sheet that the town is played on, with no more than this many moves.
spec fn is_won_by(town: OwnTown, slots: [Move?], moves: Int) -> Bool {
  town.level() is some(level)
    and moves_to_win(level.town, slots) is some(played)
    and played <= moves
}

spec fn is_same_puzzle(memory: Memory, layout: Layout, par: Int) -> Bool {
  layout.skeleton() == memory.sheet.skeleton()
    and par == memory.par
    and still_wins(memory.earnings.plan, memory.sheet.town(), layout.town())
}

// They're the same puzzle, going by either one's plan.
spec fn are_alike(one: Memory, other: Memory) -> Bool {
  is_same_puzzle(one, other.sheet, other.par) and is_same_puzzle(other, one.sheet, one.par)
}

// The step is the town's puzzle at the size that it's drawn, but not at the size that it's played.
spec fn is_alike_only_as_drawn(town: OwnTown, step: OwnTown) -> Bool {
  town.memory() is some(last)
    and step.memory() is some(own)
    and are_alike(last, Memory { ..own, sheet: step.design.layout })
    and not are_alike(last, own)
}

// The town's solution is tied to its drawing as that is now.
spec fn is_sealed(town: OwnTown) -> Bool {
  town.pass is some(pass)
    and pass.former is none
    and pass.seal == seal_for(town.design.layout, pass.solution)
}

// The town has all that it had, and needs no search.
spec fn is_passed_like(town: OwnTown, earlier: OwnTown) -> Bool {
  town.pass?.earnings == earlier.pass?.earnings
    and town.pass?.solution == earlier.pass?.solution
    and is_sealed(town)
}

// The town has its plan and its stamp still, or else remembers them.
spec fn has_lost_nothing(town: OwnTown, earlier: OwnTown) -> Bool {
  if earlier.last_memory() is some(last) {
    if town.pass is some(pass) and not earlier.is_draft() {
      pass.earnings == last.earnings
    } else {
      town.remembered == last
    }
  }
}

// The town has the plan that was last made, if any was, and a run that's as good as the best.
spec fn has_the_latest(town: OwnTown, last: Earnings) -> Bool {
  (last.plan == [] or town.pass?.earnings.plan == last.plan)
    and if last.fewest_moves is some(moves) {
      town.pass?.earnings.fewest_moves is some(best) and best <= moves
    }
}

// The town is the step again, and has lost nothing that it had earned in the step's puzzle.
spec fn is_put_back(town: OwnTown, earlier: OwnTown, step: OwnTown) -> Bool {
  match (earlier.last_memory(), step.memory()) {
    (last, none) => town == OwnTown { ..step, remembered: last }
    (some(last), some(own)) if are_alike(last, own) => town.design == step.design
      and town.pass?.solution == step.pass?.solution
      and has_the_latest(town, last.earnings)
    else => town == step
  }
}
