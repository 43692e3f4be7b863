// The workshop's towns, as the browser keeps them. They're saved apart from the twelve's plans and
// stamps, so nothing here can touch those.
import page
import storage
import ../rules/design { Design }
import ../rules/layout { Layout }
import ../rules/own_town { Direction, OwnTown, Puzzle }
import ../rules/paper { Move }
import ../rules/shelf { Shelf }

live saved = storage.slot("folding-town-workshop", Shelf())
pub live shelf = @saved.value

// Returns the new draft's id.
pub fn add(design: Design) -> Text {
  id = page.uuid()
  @saved.change(it => it.add(id, design))
  id
}

// Returns the id of the town to open, which another tab may have added meanwhile.
pub fn receive(design: Design, solution: List<Move?>) -> Text {
  id = page.uuid()
  @saved.change(it => it.receive(id, design, solution))
}

pub fn revise(id: Str, design: Design) {
  @saved.change(it => it.change(id, town => town.revise(design)))
}

pub fn restore(id: Str, other: OwnTown, direction: Direction) {
  @saved.change(it => it.change(id, town => town.restore(other, direction)))
}

pub fn approve(id: Str, checked: Layout, solution: List<Move?>) {
  @saved.change(it => it.change(id, town => town.approve(checked, solution)))
}

pub fn settle(id: Str, searched: Layout, par: Int, found: List<Move?>?) {
  @saved.change(it => it.change(id, town => town.settle(searched, par, found)))
}

pub fn record_plan(id: Str, played: Puzzle, slots: List<Move?>, moves: Int?) {
  @saved.change(it => it.change(id, town => town.record_plan(played, slots, moves)))
}

pub fn record_win(id: Str, played: Puzzle, slots: List<Move?>, moves: Int) {
  @saved.change(it => it.change(id, town => town.record_win(played, slots, moves)))
}

pub fn remove(id: Str) { @saved.change(it => it.remove(id)) }
