// What the browser keeps between visits. The twelve are known by name, so they can be reordered.
// A town from the workshop keeps its plan and its stamp with its drawing, in my_towns.stet.
import json { Json }
import storage
import ../rules/levels { Level, levels }
import ../rules/notation { read_plan, write_plan }
import ../rules/own_town { Puzzle }
import ../rules/plan { Plan }
import ../rules/score { Stamp, stamp_for }
import ./my_towns

// `open_town` is the last of the twelve to be opened. `open_own_town` is the id of a town from the
// workshop, if that was opened later.
data Progress {
  open_town: Text = "",
  open_own_town: Text? = none,
  plans: Map<Text, Text> = Map(),
  fewest_moves: Map<Text, Int> = Map(),
}

Progress is Json

live saved = storage.slot("folding-town", Progress {})

// Which town is being played. One from the workshop is a different town once its puzzle has
// changed.
pub type Source = built_in(index: Int) | own(id: Text, puzzle: Puzzle)

// This is none if the town has been deleted, or its puzzle has changed.
pub fn level_of(source: Source) -> Level? {
  match source {
    :built_in(index) => levels[index]
    :own(id, puzzle) => {
      town = try my_towns.shelf.towns.get(id)
      if town.puzzle() == puzzle { town.level() } else { none }
    }
  }
}

// This is none if the town is a draft.
pub fn own_source(id: Str) -> Source? {
  town = try my_towns.shelf.towns.get(id)
  Source.own(id, try town.puzzle())
}

// The stamp of one of the twelve.
pub fn stamp(level: Level) -> Stamp {
  stamp_for(@saved.value.fewest_moves.get(level.name), level.par())
}

pub fn record_win(source: Source, plan: Plan, moves: Int) {
  match source {
    :built_in(index) => @saved.change(it => {
      name = levels[index].name
      it.fewest_moves[name] = min(moves, it.fewest_moves.get(name) else moves)
    })
    :own(id, puzzle) => my_towns.record_win(id, puzzle, plan.slots, moves)
  }
}

pub fn last_built_in() -> Source {
  :built_in(levels.find_where(level => level.name == @saved.value.open_town) else 0)
}

pub fn last_opened() -> Source {
  id = @saved.value.open_own_town else return last_built_in()
  own_source(id) else last_built_in()
}

pub fn record_opening(source: Source) {
  @saved.change(it => match source {
    :built_in(index) => (it.open_town, it.open_own_town) = (levels[index].name, none)
    :own(id, _) => it.open_own_town = id
  })
}

pub fn plan_for(source: Source, level: Level) -> Plan {
  var plan = level.empty_plan()
  match source {
    :built_in(_) => if @saved.value.plans.get(level.name) is some(text) {
      plan.replace_with(read_plan(text))
    }
    :own(id, _) => if my_towns.shelf.towns.get(id)?.pass is some(pass) {
      plan.replace_with(pass.earnings.plan)
    }
  }

  plan
}

// `moves` is how many the plan takes to win, if it does.
pub fn record_plan(source: Source, plan: Plan, moves: Int?) {
  match source {
    :built_in(index) => @saved.change(it => it.plans[levels[index].name] = write_plan(plan.slots))
    :own(id, puzzle) => my_towns.record_plan(id, puzzle, plan.slots, moves)
  }
}
