import icons { Icon }
import page
import widgets/dialog
import widgets/shortcuts
import widgets/toasts
import widgets/tooltips
import ./state/commands { Command, perform }
import ./state/editor
import ./state/game
import ./state/playhead
import ./state/screen
import ./views/celebration { Celebration }
import ./views/drawing_board { DrawingBoard }
import ./views/flat_copy { FlatCopy }
import ./views/help { Help }
import ./views/mat { Mat }
import ./views/my_towns { MyTowns }
import ./views/scenery { Van }
import ./views/sharing { ArrivalDialog }
import ./views/stamps { Stamps }
import ./views/status { Status }
import ./views/timeline { Timeline }

// The style sheets ask the same question.
fn is_upright_phone() -> Bool {
  Window.matches_media("(width < 36rem) and (height >= 38rem)")
}

// On a phone, the beats slide up under the town, which makes room for the flat copy.
task bring_run_into_view {
  restart on playhead.phase

  if playhead.phase == :planning or not is_upright_phone() { return }
  await next_draw()
  Window.scroll_into_view("flat-copy")
}

task bring_new_town_into_view {
  restart on game.source

  if is_upright_phone() { Window.scroll_to("desk") }
}

task start_each_screen_at_the_top {
  restart on screen.current

  Window.scroll_to("desk")
}

fn commands_on(shown: screen.Screen) -> List<Command> {
  match shown {
    :town => Command.all
    :my_towns => []
    :editor => [:undo, :redo]
  }
}

view Page() {
  var listener = shortcuts.Listener()
  live keys = commands_on(screen.current).map(command => command.shortcut())

  <div
    id="desk"
    class="desk light"
    on.keydown={
      command = @listener.press(event, @keys) else return
      if screen.current == :editor {
        if command == :undo { editor.undo_edit() } else { editor.redo_edit() }
      } else if command.repeats_when_held or not event.repeat {
        perform(command)
      }
    }
  >
    <header>
      <h1><svg viewBox="14 38 74 52" aria-hidden="true"><Van/></svg>"The Folding Town Delivery"</h1>
      <Stamps/>
      <div class="openers">
        <button
          class="opener plain"
          aria-label="Workshop"
          aria-current={screen.current != :town}
          on.click={screen.show(:my_towns)}
        >
          <Icon name={icons.pencil_ruler}/>
          <span>"Workshop"</span>
        </button>
        <Help/>
      </div>
    </header>
    match screen.current {
      :town => <Game/>
      :my_towns => <MyTowns/>
      :editor => <DrawingBoard/>
    }
    <tooltips.Tooltips/>
    <ArrivalDialog/>
    <dialog.ConfirmDialog/>
    <toasts.ToastList/>
  </div>
}

view Game() {
  <main>
    <section id="workbench" class="workbench mat" aria-label="Town">
      <Brief/>
      <Mat/>
      <Status/>
      if playhead.has_won {
        <Celebration town_name={game.level.name} is_at_par={game.earns_gold}/>
      }
    </section>
    <FlatCopy/>
    <Timeline/>
  </main>
}

view Brief() {
  <hgroup>
    <h2>{game.level.name}</h2>
    <p>{game.level.brief}</p>
  </hgroup>
}
