// Undo and Redo in the workshop. A step is the whole town, as it was before or after an edit.
part of own_town

pub type Direction = undo | redo

// The town always gets the step's drawing. As a rule it's put back with all that the step had. But
// going over a change that was only for looks is one more edit, so that it costs the town nothing.
pub fn OwnTown.restore(edit self, step: OwnTown, direction: Direction) {
  spec before = if direction == :undo { step.design.layout } else { old @design.layout }
  spec after = if direction == :undo { old @design.layout } else { step.design.layout }
  spec was_repainted = old @pass is not none and after.bare() == before.bare()
  spec was_enlarged = not old @is_draft() and after.decorates(before)

  claim @design.layout == step.design.layout
  claim match step.standing() {
    // A name or scenery. A town that had passed needs no new search.
    _ if was_repainted => has_lost_nothing(self, old self)
      and if old @standing() is :passed(_) { is_passed_like(self, old self) }

    // Added paper, where the step has no pass that this town's earnings could go to.
    :draft(_) if was_enlarged => has_lost_nothing(self, old self)
    :in_doubt(_) if was_enlarged and is_alike_only_as_drawn(old self, step) =>
      has_lost_nothing(self, old self)

    else => is_put_back(self, old self, step)
  }

  (here, there) = (copy @design.layout, step.design.layout)
  is_decorating = if direction == :undo { here.decorates(there) } else { there.decorates(here) }
  if here.bare() == there.bare() and @pass is not none {
    @revise(step.design)
  } else if is_decorating and @needs_search_to_reach(step) {
    @decorate(step.design)
  } else {
    @put_back(step)
  }
}

// Whether the town's earnings can get to the step's size only by finding its par there, as they do
// when paper is added.
fn OwnTown.needs_search_to_reach(self, step: OwnTown) -> Bool {
  claim result
    == (not @is_draft() and match step.standing() {
      :passed(_) => false
      :draft(_) => true
      :in_doubt(_) => is_alike_only_as_drawn(self, step)
    })

  latest = @memory() else return false
  match step.standing() {
    :passed(_) => false
    :draft(_) => true

    // Such a step is drawn at one size and played at another. Say that a town went from 6 columns
    // to 7 and on to 8, and then won with a plan that also wins at 7, but not at 6. The step for 7
    // is still played at 6, so putting it back would lose that plan.
    :in_doubt(_) => {
      as_played = step.memory() else panic("a town whose par is in doubt isn't a draft")
      as_drawn = Memory { ..as_played, sheet: step.design.layout }
      not latest.shares_puzzle(as_played) and latest.shares_puzzle(as_drawn)
    }
  }
}

// A step that's a draft remembers the town's last puzzle, and one that's the same puzzle catches up
// with it. Any other comes back just as it was.
fn OwnTown.put_back(edit self, step: OwnTown) {
  claim is_put_back(self, old self, step)

  latest = @last_memory()
  self = step
  own = step.memory() else {
    @remembered = latest
    return
  }

  if latest is some(last) and last.shares_puzzle(own) and edit @pass is some(pass) {
    pass.earnings.catch_up(last.earnings)
  }
}
