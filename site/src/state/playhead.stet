// The moment of the plan that the mat shows, which the player chooses and the engine runs through.
import page
import ../drawing/scene { beat_at, beats_per_second, end_time, move_share, scene_at }
import ../rules/journey { Journey }
import ./game
import ./screen

pub type Phase = planning | driving | ended

pub var phase = Phase.planning
pub live has_won = @phase == :ended and game.outlook.ending == :delivered
pub live has_lost = @phase == :ended and not @has_won

var last_run: Journey? = none
pub live has_run = @last_run == game.outlook

// The beat that a new move goes in. While planning, the mat shows the start of it. One past
// the last beat is End, which has a paper to show but no slot in the plan.
pub var selected = 0
pub live is_at_end = @selected == game.plan.slots.size
pub live selected_move = if @is_at_end { none } else { game.plan.slots[@selected] }
pub live paper_in_hand = game.outlook.papers[@selected]

// This is in beats.
pub var time = 0.0
pub live showing = scene_at(game.outlook, @time)

// The mat plays its way to the beat.
pub fn select(beat: Int) {
  @phase = :planning
  @selected = beat.clamp(0, game.plan.slots.size)
}

pub fn jump_to(beat: Int) {
  select(beat)
  @time = F64(@selected)
}

// Plays on to the next beat, from this share of the way through the selected beat's move.
pub fn play_on(already_done: F64) {
  @time = F64(@selected) + already_done * move_share
  select(@selected + 1)
}

pub fn start_afresh() {
  @last_run = none
  jump_to(0)
}

pub fn start_engine() {
  @time = 0.0
  @last_run = none
  @phase = :driving
}

pub fn stop_engine() { select(beat_at(game.outlook, @time)) }

task stop_when_left {
  restart on screen.current

  if screen.current != :town and @phase != :planning { stop_engine() }
}

fn finish_run() {
  select(game.outlook.beats_driven())
  @last_run = game.outlook
  @phase = :ended
  game.save_win()
}

// Moves the playhead a frame at a time, at a multiple of its usual speed.
fn play_to(target: F64, haste: F64) {
  var last_frame = await Window.next_frame()
  while @time != target {
    now = await Window.next_frame()

    // A hidden tab gets no frames, so a long gap counts as a short one.
    step = min(now - last_frame, 100.0) / 1000.0 * haste * beats_per_second(game.outlook, @time)
    @time = target.clamp(@time - step, @time + step)
    last_frame = now
  }
}

task run_engine {
  run while @phase == :driving

  await play_to(end_time(game.outlook), 1.0)
  finish_run()
}

task follow_selection {
  run while @phase == :planning and @time != F64(@selected)
  restart on @selected

  target = F64(@selected)
  if Window.matches_media("(prefers-reduced-motion: reduce)") {
    @time = target
  } else {
    await play_to(target, 1.0 + (target - @time).abs())
  }
}
