// The palette of things to paint with.
import ../rules/fold { Cell }
import ../rules/paper { Face }
import ../rules/town { Tile, Town }
import ../state/editor
import ./scenery { Square }

pub table brush_name(brush: Tile?) -> Str {
  some(:low_street)  => "Lower street"
  some(:high_street) => "Upper street"
  some(:low_house)   => "Lower customer"
  some(:high_house)  => "Upper customer"
  some(:depot)       => "Depot"
  some(:meadow)      => "Meadow"
  some(:water)       => "Water"
  some(:woods)       => "Woods"
  some(:cottages)    => "Cottages"
  some(:field)       => "Field"
  some(:mill)        => "Mill"
  some(:chapel)      => "Chapel"
  some(:sheep)       => "Sheep"
  none               => "Hole"
}

// A strip of paper with one of everything, in the palette's order.
const samples = Town(["_^hHD .~tcfmks"])

pub view Brushes() {
  <fieldset>
    <legend>"Paint " <span>{brush_name(editor.brush)}</span></legend>
    <div class="swatches">
      for x in 0..samples.width { <Brush sample={Face { home: Cell { x, y: 0 } }}/> }
    </div>
  </fieldset>
}

view Brush(sample: Face) {
  live brush = samples.tiles.get(sample)

  <label>
    <input
      type="radio"
      name="brush"
      aria-label={brush_name(@brush)}
      checked={editor.brush == @brush}
      on.change={editor.choose_brush(@brush)}
    />
    <svg viewBox="0 0 100 100" aria-hidden="true">
      if @brush is none {
        <rect class="hole" x="8" y="8" width="84" height="84"/>
      } else {
        <Square town={samples} face={sample}/>
      }
    </svg>
    <span aria-hidden="true">{brush_name(@brush)}</span>
  </label>
}
