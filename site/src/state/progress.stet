// What the browser keeps between visits. Towns are known by name, so they can be reordered.
import json { Json }
import storage
import ../rules/levels { Level, levels }
import ../rules/notation { read_plan, write_plan }
import ../rules/plan { Plan }
import ../rules/score { Stamp, stamp_for }

data Progress {
  open_town: Text = "",
  plans: Map<Text, Text> = Map(),
  fewest_moves: Map<Text, Int> = Map(),
}

Progress is Json

live saved = storage.slot("folding-town", Progress {})

pub fn stamp(level: Level) -> Stamp {
  stamp_for(@saved.value.fewest_moves.get(level.name), level.par())
}

pub fn record_win(level: Level, moves: Int) {
  @saved.change(it => {
    it.fewest_moves[level.name] = min(moves, it.fewest_moves.get(level.name) else moves)
  })
}

pub fn last_opened() -> Int {
  levels.find_where(level => level.name == @saved.value.open_town) else 0
}

pub fn record_opening(level: Level) { @saved.change(it => it.open_town = level.name) }

pub fn plan_for(level: Level) -> Plan {
  var plan = level.empty_plan()
  if @saved.value.plans.get(level.name) is some(text) { plan.replace_with(read_plan(text)) }
  plan
}

pub fn record_plan(level: Level, plan: Plan) {
  @saved.change(it => it.plans[level.name] = write_plan(plan.slots))
}
