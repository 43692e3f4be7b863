// The workshop's second screen, where one town is drawn.
import icons { Icon }
import ../rules/own_town { Standing }
import ../state/editor
import ../state/screen
import ./brushes { Brushes }
import ./canvas { Canvas }
import ./inspection { Inspection }
import ./measures { Measures }

pub view DrawingBoard() {
  town = editor.own_town else return
  standing = town.standing()

  <main>
    <section class="easel mat" aria-label="Drawing">
      <div class="bar">
        <button
          class="opener plain"
          aria-label="My towns"
          autofocus
          on.click={screen.show(:my_towns)}
        >
          <Icon name={icons.arrow_left}/>
          <span>"My towns"</span>
        </button>
        <input
          aria-label="Name"
          placeholder="Name this town"
          autocomplete="off"
          value={editor.typed_name else town.design.name}
          on.input={editor.type_name(value)}
          on.blur={editor.finish_typing()}
          on.keydown.enter={editor.finish_typing()}
        />
        <button
          class="opener plain"
          aria-label="Undo"
          disabled={not editor.can_undo}
          on.click={editor.undo_edit()}
        >
          <Icon name={icons.undo_2}/>
          <span>"Undo"</span>
        </button>
        <button
          class="opener plain"
          aria-label="Redo"
          disabled={not editor.can_redo}
          on.click={editor.redo_edit()}
        >
          <Icon name={icons.redo_2}/>
          <span>"Redo"</span>
        </button>
      </div>
      <Canvas layout={town.design.layout}/>
      <Remark standing={standing}/>
    </section>
    <section class="kit paper" aria-label="Tools">
      <Brushes/>
      <Measures layout={town.design.layout}/>
      <Inspection design={town.design} standing={standing}/>
    </section>
  </main>
}

view Remark(standing: Standing) {
  <div
    class="remark"
    class.passed={standing is :passed(_)}
    class.refused={editor.complaint is not none}
  >
    <p id="status" role="status">
      if editor.complaint is some(complaint) { {complaint} } else { <Advice standing={standing}/> }
    </p>
  </div>
}

view Advice(standing: Standing) {
  match standing {
    :passed(par) => {
      <strong>"Passed, at par {par}."</strong>
      " Decorating keeps that. Cutting paper or changing the puzzle, as added paper can, makes it a draft."
    }
    :in_doubt(par) => {
      <strong>"Checking par {par} at this size…"</strong>
      " You can go on decorating. If it's the same puzzle, it keeps its plan and its stamp."
    }
    :draft(_) if editor.check.running => {
      <strong>"Checking…"</strong>
      " A town with many streets can take a minute."
    }
    :draft(some(spoiled)) => {
      <strong>"Draft."</strong>
      match spoiled {
        :par => " At this size the paper makes a different puzzle, so its par no longer holds."
        :plan => " The plan no longer wins at this size, so it's a different puzzle."
      }
      if editor.can_undo and not editor.can_redo { " Undo can take that back." }
    }
    :draft(none) => {
      <strong>"Draft."</strong>
      " Choose something to paint, and press the squares or drag along them."
    }
  }
}
