// The corner of the drawing board where a town is checked, and then played or shared.
import icons { Icon }
import ../rules/design { Design }
import ../rules/own_town { Standing }
import ../state/editor
import ../state/resizing
import ../state/switching
import ./headway { HeadwayBar }
import ./sharing { ShareButton }

pub view Inspection(design: Design, standing: Standing) {
  is_checking = editor.check.running

  // One button serves at each stage, and so keeps the focus.
  (icon, label) = match standing {
    :passed(_) | :in_doubt(_) => (icons.key_round, "Play")
    :draft(_) if is_checking => (icons.square, "Stop")
    :draft(_) => (icons.stamp, "Check")
  }

  <div class="inspection">
    match standing {
      _ if is_checking => <HeadwayBar headway={editor.headway}/>
      :passed(_) => <ShareButton class="share" design={design}/>
      :in_doubt(_) => if resizing.headway is some(headway) {
        <HeadwayBar headway={headway}/>
      } else {
        <p>"The check couldn't start, and will try again. Are you offline?"</p>
      }
      :draft(_) => <p>
        "Check looks for the fewest moves that win. A town passes if that's from 1 to 5."
      </p>
    }
    <button
      class="primary"
      disabled={standing is :in_doubt(_)}
      on.click={
        if standing is :passed(_) {
          switching.open_own_town(editor.town_id)
        } else if is_checking {
          editor.stop_check()
        } else {
          editor.check()
        }
      }
    >
      <Icon name={icon}/>{label}
    </button>
  </div>
}
