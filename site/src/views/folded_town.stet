// The paper as it lies on the mat, with the van on it.
import ../drawing/pose { Panel, square_size }
import ../drawing/scene { Scene }
import ../rules/paper { Face }
import ../rules/town { Town }
import ./scenery { Square, Van, van_outline }

// A van that's `left_behind` stopped in an earlier beat than the one that's being planned.
pub type Mood = parked | running | alarmed | left_behind

pub view FoldedTown(town: Town, shown: Scene, visited: [Face], mood: Mood) {
  // A van that's standing is painted with its own panel, so that higher paper passes over it.
  is_on_top = shown.advance > 0.0 or mood == :alarmed

  for depth, panel in shown.pose.panels() key depth {
    <Sheet town={town} panel={panel} visited={visited}/>
    if not is_on_top and panel.pieces.any(piece => piece.face == shown.van) {
      <PlacedVan shown={shown} mood={mood}/>
    }
  }
  if is_on_top { <PlacedVan shown={shown} mood={mood}/> }
}

view Sheet(town: Town, panel: Panel, visited: [Face]) {
  <path class="shadow" d={panel.shadow}/>
  <path class="cut-edge" d={panel.outline}/>
  for piece in panel.pieces key piece.face {
    <g class="piece" transform={piece.frame.matrix()}>
      <Square town={town} face={piece.face} is_served={visited.has(piece.face)}/>
    </g>
  }
  <path class="shade" d={panel.outline} opacity={panel.tilt}/>
}

view PlacedVan(shown: Scene, mood: Mood) {
  frame = shown.pose.upright_frame(shown.van.home)

  <g
    class="van {mood.name}"
    transform="{frame.matrix()} translate({(shown.advance * square_size).to_fixed(1)})"
  >
    <Van is_running={mood == :running}/>
    if mood == :alarmed {
      <g transform="translate(50 18)">
        <g class="alarm"><circle r="17"/><path d="M0-8v9m0 7v.1"/></g>
      </g>
    }
  </g>
}

pub view VanOutline(shown: Scene) {
  <g
    class="van-outline"
    transform={shown.pose.upright_frame(shown.van.home).matrix()}
    role="img"
    aria-label="The van, hidden by the paper"
  >
    <path class="halo" d={van_outline}/>
    <path d={van_outline}/>
  </g>
}
