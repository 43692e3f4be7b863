// The town that's open, the plan for it, and the playhead.
import page
import extra/undo
import widgets/toasts
import ../drawing/scene { beat_at, beats_per_second, end_time, move_share, scene_at }
import ../rules/journey { Journey, drive }
import ../rules/paper { Move }
import ../rules/plan { Plan }
import ../rules/score { moves_played, stamp_for }
import ./progress { Source }
import ./screen

pub type Phase = planning | driving | ended

// What Undo brings back.
pub data Draft { plan: Plan, selected: Int }

pub var source = progress.last_opened()
pub var level = progress.level_of(@source) else panic("the last town opened can be played")
pub var plan = progress.plan_for(@source, @level)
pub live outlook = drive(@level.town, @plan.slots)
live played = moves_played(@outlook, @plan.slots)
pub live earns_gold = stamp_for(@played, @level.par()) == :perfect

pub var phase = Phase.planning
pub live has_won = @phase == :ended and @outlook.ending == :delivered
pub live has_lost = @phase == :ended and not @has_won

var last_run: Journey? = none
pub live has_run = @last_run == @outlook

// The beat that a new move goes in. While planning, the mat shows the start of it. One past
// the last beat is End, which has a paper to show but no slot in the plan.
pub var selected = 0
pub live is_at_end = @selected == @plan.slots.size
pub live selected_move = if @is_at_end { none } else { @plan.slots[@selected] }
pub live paper_in_hand = @outlook.papers[@selected]

// The playhead, in beats.
pub var time = 0.0
pub live showing = scene_at(@outlook, @time)

pub var history = undo.History<Draft>.new()

// The solution's moves are shown as hints in the beats before this one.
pub var hinted_beats = 0
pub live next_hint = @level.solution[@hinted_beats..].find_where(slot => slot is not none)

pub fn show_hint() {
  if @next_hint is some(skipped) { @hinted_beats += skipped + 1 }
}

pub fn open_level(source: Source) {
  if progress.level_of(source) is none { return }
  screen.show(:town)
  progress.record_opening(source)
  switch_to(source)
}

fn switch_to(source: Source) {
  opened = progress.level_of(source) else panic("only a town that can be played is opened")
  if source == @source { return }
  @hinted_beats = 0
  @history.clear()
  @source = source
  @level = opened
  @plan = progress.plan_for(@source, @level)
  @last_run = none
  jump_to(0)
}

pub fn open_own_town(id: Str) {
  if progress.own_source(id) is some(source) { open_level(source) }
}

live saved_level = progress.level_of(@source)

// Leaves the workshop. If the town has been put away, a reload should open the one in its place.
pub fn come_back() {
  screen.show(:town)
  if @saved_level is none { progress.record_opening(progress.last_built_in()) }
}

// A town from the workshop can be renamed, decorated, redrawn or deleted, in this tab or another.
// This waits until the workshop is left, since Undo may yet bring the town back.
task follow_own_town {
  run while screen.current == :town
  restart on @saved_level

  if @saved_level is some(level) {
    // A sheet of another size folds differently, so a run of the old one means nothing.
    if level.town.sheet != @level.town.sheet { jump_to(@selected) }
    @level = level
  } else {
    toasts.show("“{@level.name}” was changed or deleted in the workshop, so it has been put away.")

    // Nobody may be using this tab, so it saves nothing.
    switch_to(progress.last_built_in())
  }
}

pub fn select(beat: Int) {
  @phase = :planning
  @selected = beat.clamp(0, @plan.slots.size)
}

pub live can_add_move = @phase != :driving and @plan.has_room_at(@selected)

// Plans a move for the selected beat, and goes on to the next beat to show what it did. A drag has
// already shown some of the move.
pub fn add_move(move: Move, already_done: F64 = 0.0) {
  if not @can_add_move or not @paper_in_hand.allows(move) { return }
  change_plan(it => it.put(@selected, move))
  @time = F64(@selected) + already_done * move_share
  select(@selected + 1)
}

pub fn remove_move(beat: Int) {
  change_plan(it => it.remove(beat))
  jump_to(beat)
}

// If the other beat has a move too, they trade places.
pub fn reschedule(beat: Int, other: Int) {
  if not 0 <= other < @plan.slots.size { return }
  change_plan(it => it.swap(beat, other))
  jump_to(other)
}

pub fn clear_plan() {
  change_plan(it => it.replace_with([]))
  jump_to(0)
}

pub fn undo_edit() {
  var draft = Draft { plan: @plan, selected: @selected }
  if @history.undo(edit draft) { restore(draft) }
}

pub fn redo_edit() {
  var draft = Draft { plan: @plan, selected: @selected }
  if @history.redo(edit draft) { restore(draft) }
}

fn change_plan(change: fn(edit Plan)) {
  before = Draft { plan: @plan, selected: @selected }
  var changed = @plan
  change(edit changed)
  if changed == @plan { return }
  @history.record(before)
  @plan = changed
  progress.record_plan(@source, @plan, @played)
}

fn restore(draft: Draft) {
  @plan = draft.plan
  progress.record_plan(@source, @plan, @played)
  jump_to(draft.selected)
}

live saved_plan = progress.plan_for(@source, @level)

// Another tab may edit this town's plan. A run of the old plan then means nothing, and Undo would
// erase that tab's work. It may also have resized the town, so that this tab's edit wasn't saved.
task follow_other_tabs {
  restart on @saved_plan, @plan

  if @saved_plan == @plan { return }
  @history.clear()
  @plan = @saved_plan
  if @saved_level is none {
    // A draft may pass again as another puzzle, with the same squares and par.
    @hinted_beats = 0
    jump_to(0)
  } else {
    jump_to(@selected)
  }
}

pub fn jump_to(beat: Int) {
  select(beat)
  @time = F64(@selected)
}

pub fn start_engine() {
  @time = 0.0
  @last_run = none
  @phase = :driving
}

pub fn stop_engine() { select(beat_at(@outlook, @time)) }

task stop_when_left {
  restart on screen.current

  if screen.current != :town and @phase != :planning { stop_engine() }
}

fn finish_run() {
  select(@outlook.beats_driven())
  @last_run = @outlook
  @phase = :ended
  if @played is some(moves) { progress.record_win(@source, @plan, moves) }
}

// Moves the playhead a frame at a time, at a multiple of its usual speed.
fn play_to(target: F64, haste: F64) {
  var last_frame = await Window.next_frame()
  while @time != target {
    now = await Window.next_frame()

    // A hidden tab gets no frames, so a long gap counts as a short one.
    step = min(now - last_frame, 100.0) / 1000.0 * haste * beats_per_second(@outlook, @time)
    @time = target.clamp(@time - step, @time + step)
    last_frame = now
  }
}

task run_engine {
  run while @phase == :driving

  await play_to(end_time(@outlook), 1.0)
  finish_run()
}

task follow_selection {
  run while @phase == :planning and @time != F64(@selected)
  restart on @selected

  target = F64(@selected)
  if Window.matches_media("(prefers-reduced-motion: reduce)") {
    @time = target
  } else {
    await play_to(target, 1.0 + (target - @time).abs())
  }
}
