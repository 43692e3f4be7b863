// The corner of the drawing board where a town is checked.
import icons { Icon }
import ../rules/own_town { OwnTown }
import ../state/editor
import ./headway { HeadwayBar }

pub view Inspection(town: OwnTown) {
  is_checking = editor.check.running

  <div class="inspection">
    if is_checking {
      <HeadwayBar headway={editor.headway}/>
    } else if not town.has_passed() {
      <p>"Check looks for the fewest moves that win. A town passes if that's from 1 to 5."</p>
    }
    if not town.has_passed() {
      <button class="main primary" on.click={if is_checking { editor.stop_check() } else { editor.check() }}>
        <Icon name={if is_checking { icons.square } else { icons.stamp }}/>
        if is_checking { "Stop" } else { "Check" }
      </button>
    }
  </div>
}
