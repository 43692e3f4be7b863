// The workshop's second screen, where one town is drawn.
import icons { Icon }
import ../state/editor
import ../state/screen
import ./brushes { Brushes }
import ./canvas { Canvas }
import ./measures { Measures }

pub view DrawingBoard() {
  town = editor.own_town else return

  <main>
    <section class="easel mat" aria-label="Drawing">
      <div class="bar">
        <button class="opener plain" aria-label="My towns" autofocus on.click={screen.show(:my_towns)}>
          <Icon name={icons.arrow_left}/>
          <span>"My towns"</span>
        </button>
        <input
          aria-label="Name"
          placeholder="Name this town"
          autocomplete="off"
          value={editor.typed_name else town.design.name}
          on.input={editor.type_name(value)}
          on.blur={editor.finish_typing()}
          on.keydown.enter={editor.finish_typing()}
        />
        <button class="opener plain" aria-label="Undo" disabled={not editor.can_undo} on.click={editor.undo_edit()}>
          <Icon name={icons.undo_2}/>
          <span>"Undo"</span>
        </button>
        <button class="opener plain" aria-label="Redo" disabled={not editor.can_redo} on.click={editor.redo_edit()}>
          <Icon name={icons.redo_2}/>
          <span>"Redo"</span>
        </button>
      </div>
      <Canvas layout={town.design.layout}/>
      <Remark/>
    </section>
    <section class="kit paper" aria-label="Tools">
      <Brushes/>
      <Measures layout={town.design.layout}/>
    </section>
  </main>
}

view Remark() {
  <div class="remark" class.refused={editor.complaint is not none}>
    <p id="status" role="status">
      if editor.complaint is some(complaint) {
        {complaint}
      } else {
        <strong>"Draft."</strong>
        " Choose something to paint, and press the squares or drag along them."
      }
    </p>
  </div>
}
