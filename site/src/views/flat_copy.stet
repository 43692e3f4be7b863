// Both sides of the sheet, never folded, with the van's journey traced on them.
import ../drawing/scene { end_time, scene_at }
import ../drawing/trail {
  Trail, corner_of, creases, face_met, label_radius, top_of, trail_up_to, trouble_spot,
}
import ../rules/journey { Ending }
import ../rules/paper { Side }
import ../state/game
import ../state/playhead
import ./flat_sheet { Caption, FlatSide, Letters, view_box }

live town = game.level.town

// Once a plan has been run, its whole trail stays on the copy until the plan is changed.
live traced_scene = if playhead.has_run {
  scene_at(game.outlook, end_time(game.outlook))
} else {
  playhead.showing
}

live visited = game.outlook.route[..@traced_scene.driven + 1]
live crease_path = creases(playhead.showing.pose.paper)

pub view FlatCopy() {
  served = @town.customers.count(customer => @visited.has(customer))
  van = trail_up_to(@town, game.outlook, playhead.showing).van

  <section
    id="flat-copy"
    class="paper"
    class.watched={playhead.phase != :planning}
    aria-label="Flat copy"
  >
    <header>
      <h2>"Flat copy"</h2>
      <p id="parcels">"{served} of {@town.customers.size.with_noun("parcel", "parcels")}"</p>
    </header>
    <svg
      id="copy"
      viewBox={view_box(@town)}
      role="img"
      aria-label="The van's trail on the unfolded town"
    >
      for side in Side.all {
        <Caption town={@town} side={side}/>
        <FlatSide town={@town} side={side} visited={@visited}/>
        <path class="creases" d={@crease_path} transform="translate(0 {top_of(@town, side)})"/>
      }
      <Tracing traced={trail_up_to(@town, game.outlook, @traced_scene)}/>
      for side in Side.all { <Letters town={@town} side={side}/> }
      <circle class="van-dot" cx={van.x} cy={van.y} r="15"/>
      if playhead.has_run { <Trouble/> }
    </svg>
    <Legend/>
  </section>
}

view Tracing(traced: Trail) {
  <path id="track" class="track" d={traced.track}/>
  for leap in traced.leaps {
    <path class="leap" d="M{leap.from.text()}Q{leap.bulge(2.0).text()} {leap.to.text()}"/>
    <g class="leap-beat" transform="translate({leap.bulge(1.0).text()})">
      <circle r={label_radius}/>
      <text>"{leap.beat + 1}"</text>
    </g>
  }
}

view Trouble() {
  spot = trouble_spot(@town, game.outlook) else return

  if face_met(game.outlook) is some(met) {
    <rect
      class="met"
      transform="translate({corner_of(@town, met).text()})"
      width="100"
      height="100"
    />
  }
  <g id="trouble" transform="translate({spot.text()})"><Cross/></g>
}

view Cross() {
  <g class="cross"><circle r="23"/><path d="M-9-9l18 18m0-18l-18 18"/></g>
}

table cross_label(ending: Ending?) -> Str {
  some(:stopped(:covered)) => "Van covered"
  some(:stopped(:jammed))  => "Jam"
  some(:out_of_fuel)       => "Out of fuel"
  else                     => "First miss"
}

view Legend() {
  // The legend mustn't give away how a plan ends before it has been run.
  marked: Ending? = if playhead.has_run { game.outlook.ending } else { none }

  <ul>
    <Key label="Driven"><path class="road" d="M-25 0h50"/><path class="track" d="M-17 0h34"/></Key>
    <Key label="Leap"><path class="leap" d="M-22 8q22-28 44 0"/></Key>
    <Key label="Crease"><path class="creases" d="M0-22v44"/></Key>
    <Key label={cross_label(marked)}><Cross/></Key>
  </ul>
}

view Key(label: Str, children: view()) {
  <li><svg viewBox="-26 -26 52 52" aria-hidden="true">children()</svg>{label}</li>
}
