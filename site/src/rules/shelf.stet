// The player's own towns. Names may repeat, so each has an id, which is never used again.
import json { Json }
import ./design { Design }
import ./layout { Layout }
import ./own_town { OwnTown }
import ./paper { Move }
import ./plan { count_moves }

pub type Shelf { pub readonly towns: Map<Text, OwnTown> = Map() }
pub Shelf is Json

pub fn Shelf.new() -> Shelf { Shelf {} }

// Every other town is as it was, with its plan and its stamp.
spec fn differs_only_at(shelf: Shelf, earlier: Shelf, id: Str) -> Bool {
  every other: Text {
    other == id or shelf.towns.get(other) == earlier.towns.get(other)
  }
}

// A new town is a draft, whatever it was copied from.
pub fn Shelf.add(edit self, id: Str, design: Design) {
  require not @towns.has(id)
  claim @towns.get(id) == OwnTown { design } and differs_only_at(self, old self, id)

  @towns[id] = OwnTown { design }
}

// This does nothing if the town has been deleted, so a late save can't bring it back.
pub fn Shelf.change(edit self, id: Str, change: pure fn(edit OwnTown)) {
  claim @towns.has(id) == (old @towns).has(id) and differs_only_at(self, old self, id)

  if edit @towns.get(id) is some(town) { change(edit town) }
}

// What a search at a town's new size has found, which is a solution if its par still holds.
pub data Answer { id: Text, searched: Layout, par: Int, found: List<Move?>? }
  where found.map(slots => count_moves(slots) == par) else true

pub Answer is Json

// However late an answer is, it changes no drawing, and no town but its own.
pub fn Shelf.settle(edit self, answer: Answer) {
  claim @towns.get(answer.id)?.design == (old @towns).get(answer.id)?.design
  claim differs_only_at(self, old self, answer.id)

  if edit @towns.get(answer.id) is some(town) {
    town.settle(answer.searched, answer.par, answer.found)
  }
}

pub fn Shelf.remove(edit self, id: Str) {
  claim not @towns.has(id) and differs_only_at(self, old self, id)

  @towns.retain((other, _) => other != id)
}

// The id of a town that has passed with this name and layout.
pub fn Shelf.find_passed(self, design: Design) -> Text? {
  claim if result is some(id) { @towns.get(id)?.design == design }

  for id, town in @towns {
    if town.design == design and town.standing() is :passed(_) { return id }
  }

  none
}

// Takes in a town that has passed its check, unless it's here already, and returns its id.
pub fn Shelf.receive(edit self, new_id: Str, design: Design, solution: List<Move?>) -> Text {
  require not @towns.has(new_id)
  claim @towns.get(result)?.design == design and differs_only_at(self, old self, new_id)
  claim result == new_id or identical(self, old self)

  if @find_passed(design) is some(id) { return id }
  var town = OwnTown { design }
  town.approve(design.layout, solution)
  @towns[new_id] = town
  new_id
}
