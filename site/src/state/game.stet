// The town that's open, and the plan for it.
import ../rules/journey { drive }
import ../rules/levels { Level }
import ../rules/plan { Plan }
import ../rules/score { moves_played, stamp_for }
import ./progress { Source }

pub var source = progress.last_opened()
pub var level = progress.level_of(@source) else panic("the last town opened can be played")
pub var plan = progress.plan_for(@source, @level)

// These are what's in the browser's storage, which the workshop or another tab may have changed.
pub live saved_level = progress.level_of(@source)
pub live saved_plan = progress.plan_for(@source, @level)

// The run that the plan would make.
pub live outlook = drive(@level.town, @plan.slots)
live played = moves_played(@outlook, @plan.slots)
pub live earns_gold = stamp_for(@played, @level.par()) == :perfect

pub fn load(source: Source) {
  @level = progress.level_of(source) else panic("only a town that can be played is opened")
  @source = source
  reload_plan()
}

pub fn show_level(level: Level) { @level = level }

pub fn reload_plan() { @plan = @saved_plan }

pub fn save_plan(plan: Plan) {
  @plan = plan
  progress.record_plan(@source, @plan, @played)
}

// This saves nothing unless the plan wins.
pub fn save_win() {
  if @played is some(moves) { progress.record_win(@source, @plan, moves) }
}
