// The corner of the drawing board where a town is checked, and then played or shared.
import icons { Icon }
import ../rules/own_town { OwnTown }
import ../state/editor
import ../state/game
import ../state/resizing
import ./headway { HeadwayBar }
import ./sharing { ShareButton }

pub view Inspection(town: OwnTown) {
  (has_passed, is_in_doubt) = (town.has_passed(), town.par_in_doubt() is not none)
  is_checking = editor.check.running

  // One button serves at each stage, and so keeps the focus.
  (icon, label) = if has_passed or is_in_doubt {
    (icons.key_round, "Play")
  } else if is_checking {
    (icons.square, "Stop")
  } else {
    (icons.stamp, "Check")
  }

  <div class="inspection">
    if is_checking {
      <HeadwayBar headway={editor.headway}/>
    } else if has_passed {
      <ShareButton class="share" design={town.design}/>
    } else if is_in_doubt {
      if resizing.headway is some(headway) {
        <HeadwayBar headway={headway}/>
      } else {
        <p>"The check couldn't start, and will try again. Are you offline?"</p>
      }
    } else {
      <p>"Check looks for the fewest moves that win. A town passes if that's from 1 to 5."</p>
    }
    <button
      class="primary"
      disabled={is_in_doubt}
      on.click={
        if has_passed {
          game.open_own_town(editor.town_id)
        } else if is_checking {
          editor.stop_check()
        } else {
          editor.check()
        }
      }
    >
      <Icon name={icon}/>{label}
    </button>
  </div>
}
