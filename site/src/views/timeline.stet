// The plan, a beat at a time, and the button that runs it.
import icons { Icon }
import page
import extra/sortable/dragging
import ../rules/notation { describe, line_name }
import ../rules/paper { Move }
import ../state/commands { perform }
import ../state/game
import ../state/hints
import ../state/planner
import ../state/playhead
import ./tools { Tools }

pub view Timeline() {
  <section class="timeline paper" aria-label="Timeline">
    <Tools/>
    <Slots key={game.source}/>
    <Ignition/>
  </section>
}

// A move that's being dragged out of one beat, and the beat that it's over.
data Carry { from: Int, to: Int }

// The beat whose move would be in this one if the drag ended now.
fn Carry.source(self, beat: Int) -> Int {
  if beat == @to { @from } else if beat == @from { @to } else { beat }
}

fn beat_under(pointer: dragging.Point) -> Int? {
  // On a phone, some of the beats may have scrolled under the town.
  town = try page.rect("#workbench")
  if pointer.x <= town.x + town.width and pointer.y <= town.y + town.height { return none }

  for beat in 0..game.plan.slots.size {
    box = try page.rect("#beats > :nth-child({beat + 1})")
    is_level = box.y - box.height / 2.0 <= pointer.y <= box.y + box.height
    if is_level and box.x <= pointer.x <= box.x + box.width { return beat }
  }

  none
}

view Slots() {
  var carry: Carry? = none
  live drag = dragging.drag<Int>(
    on.lift: @carry = Carry { from: value, to: value },
    on.follow: aim(),
    on.drop: put_down(),
    on.cancel: @carry = none,
  )

  fn aim() {
    from = @carry?.from else return
    @carry = Carry { from, to: beat_under(@drag.pointer) else from }
  }

  fn put_down() {
    if @carry.take() is some(dropped) { planner.reschedule(dropped.from, dropped.to) }
  }

  // A key can change the plan in the middle of a drag.
  task cancel_when_plan_changes {
    restart on game.plan

    @carry = none
  }

  <ol id="beats" on.touchmove={if @drag.is_lifted { event.prevent_default() }}>
    for beat, move in game.plan.slots key beat {
      <Slot
        beat={beat}
        move={game.plan.slots[@carry?.source(beat) else beat]}
        is_carried={@carry?.to == beat}
        on.grab={if move is not none { @drag.begin(beat, value.handle) }}
      />
    }
    <End/>
  </ol>
}

view End() {
  <li class="last">
    <button
      class="slot plain"
      aria-pressed={playhead.is_at_end and playhead.phase != :driving}
      on.click={playhead.select(game.plan.slots.size)}
    >
      "End"
    </button>
  </li>
}

view Ignition() {
  is_driving = playhead.phase == :driving

  <button class="ignition primary" on.click={perform(:engine)}>
    <Icon name={if is_driving { icons.square } else { icons.key_round }}/>
    if is_driving { "Stop the engine" } else { "Start the engine" }
  </button>
}

view Slot(beat: Int, move: Move?, is_carried: Bool, on.grab: PointerEvent) {
  played = (playhead.time - F64(beat)).clamp(0.0, 1.0)
  is_selected = beat == playhead.selected
  has_failed = is_selected and playhead.phase == :ended and game.outlook.ending is :stopped(_)
  contents = move.map(describe) else "no move"

  <li class.failed={has_failed}>
    <div class="progress"><div style.width="{played * 100.0}%"></div></div>
    <button
      class="slot plain"
      class.carried={is_carried}
      class.filled={move is not none}
      aria-label="Beat {beat + 1}: {contents}"
      aria-pressed={is_selected and playhead.phase != :driving}
      on.pointerdown={on.grab(event)}
      on.click={playhead.select(beat)}
    >
      <small>"{beat + 1}"</small>
      if move is some(planned) { <MoveLabel move={planned}/> }
    </button>
    if move is not none {
      <button
        class="remove plain"
        aria-label="Remove the move in beat {beat + 1}"
        on.click={planner.remove_move(beat)}
      >
        <Icon name={icons.x}/>
      </button>
    }
    if beat < hints.shown_beats and game.level.solution[beat] is some(hinted) {
      <p class="tip" role="status"><span>"Hint: "</span>{short_name(hinted)}</p>
    }
  </li>
}

view MoveLabel(move: Move) {
  icon = match move {
    :fold(made) => if made.axis == :x { icons.fold_horizontal } else { icons.fold_vertical }
    :unfold => icons.map
  }

  <Icon name={icon}/>
  <span>{short_name(move)}</span>
}

fn short_name(move: Move) -> Text {
  :fold(made) = move else return "Unfold"
  "{line_name(made.axis, made.from)} → {line_name(made.axis, made.to)}"
}
