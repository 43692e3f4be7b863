// The workshop's towns, as the browser keeps them. They're saved apart from the twelve's plans and
// stamps, so nothing here can touch those.
import json { Json }
import page
import storage
import ../rules/design { Design }
import ../rules/layout { Layout }
import ../rules/own_town { Direction, OwnTown, Puzzle }
import ../rules/paper { Move }
import ../rules/shelf { Answer, Shelf }

live saved = storage.slot("folding-town-workshop", Shelf())

// Any open tab may end a search at a new size. If it saved the towns, it could replace an edit that
// it hadn't yet heard of. So its answer waits under another key, until the player's next change.
data Inbox { answers: List<Answer> = [] }
Inbox is Json

live inbox = storage.slot("folding-town-answers", Inbox {})

pub live shelf = settled(@saved.value, @inbox.value.answers)

fn settled(take shelf: Shelf, answers: [Answer]) -> Shelf {
  for answer in answers { shelf.settle(answer) }

  shelf
}

pub fn post(answer: Answer) {
  @inbox.change(it => if not it.answers.has(answer) { it.answers.push(answer) })
}

// Call this only for something that the player has done in this tab.
fn save<R: Owned>(change: pure fn(edit Shelf) -> R) -> R {
  answers = copy @inbox.value.answers
  outcome = @saved.change(it => {
    for answer in answers { it.settle(answer) }
    change(edit it)
  })

  if not answers.is_empty() {
    @inbox.change(it => it.answers.retain(answer => not answers.has(answer)))
  }

  outcome
}

// Returns the new draft's id.
pub fn add(design: Design) -> Text {
  id = page.uuid()
  save(it => it.add(id, design))
  id
}

// Returns the id of the town to open, which another tab may have added meanwhile.
pub fn receive(design: Design, solution: List<Move?>) -> Text {
  id = page.uuid()
  save(it => it.receive(id, design, solution))
}

pub fn revise(id: Str, design: Design) { save(it => it.change(id, town => town.revise(design))) }

pub fn restore(id: Str, other: OwnTown, direction: Direction) {
  save(it => it.change(id, town => town.restore(other, direction)))
}

pub fn approve(id: Str, checked: Layout, solution: List<Move?>) {
  save(it => it.change(id, town => town.approve(checked, solution)))
}

pub fn record_plan(id: Str, played: Puzzle, slots: List<Move?>, moves: Int?) {
  save(it => it.change(id, town => town.record_plan(played, slots, moves)))
}

pub fn record_win(id: Str, played: Puzzle, slots: List<Move?>, moves: Int) {
  save(it => it.change(id, town => town.record_win(played, slots, moves)))
}

pub fn remove(id: Str) { save(it => it.remove(id)) }
