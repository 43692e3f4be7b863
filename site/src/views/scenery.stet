// The pictures that are printed on the squares. Each is 100 units across.
import ../drawing/pose { lane_y }
import ../rules/paper { Face }
import ../rules/town { Town }

pub view Square(town: Town, face: Face, is_served: Bool = false) {
  tile = town.tile(face)

  // Neighbors differ a little, so that a row of one tile doesn't look stamped.
  <g class="square {face.side.name} tone-{(face.home.x + 2 * face.home.y) % 3}">
    <rect class="ground" width="100" height="100"/>
    if town.tile(face.other_side()).lane is some(lane) {
      <rect class="show-through" x="1" y={lane_y(lane) - 12.0} width="98" height="24"/>
    }
    match tile {
      :meadow => <path class="grass" d="M24 38l-3-7m3 7l1-9m-1 9l5-6M70 66l-4-6m4 6v-9m0 9l4-7"/>
      :woods => <Woods/>
      :cottages => <Cottages/>
      :field => <Field/>
      :mill => <Mill/>
      :chapel => <Chapel/>
      :sheep => <Flock/>
      :water => <Water/>
      :depot => <Depot/>
      :low_street | :high_street => <Verge is_high={tile == :high_street}/>
      :low_house => <House is_served={is_served}/>
      :high_house => <g transform="rotate(180 50 50)"><House is_served={is_served}/></g>
    }
    if tile.lane is some(lane) { <Street y={lane_y(lane)}/> }
    <rect class="grid-line" width="100" height="100"/>
  </g>
}

view Street(y: F64) {
  <g transform="translate(0 {y})">
    <rect class="curb" y="-16" width="100" height="32"/>
    <rect class="asphalt" y="-13" width="100" height="26"/>
    <path class="center-line" d="M6 0h94"/>
  </g>
}

view Verge(is_high: Bool) {
  <g class="inked" transform="rotate({if is_high { 180 } else { 0 }} 50 50)">
    <path class="leaves" d="M14 58a8 8 0 0 1 4-14a9 9 0 0 1 17 0a8 8 0 0 1 4 14z"/>
    <path d="M70 58v-26"/>
    <path class="lamp" d="M67 32l-2-9l5-4l5 4l-2 9z"/>
  </g>
}

view House(is_served: Bool) {
  <g class="inked house" class.served={is_served}>
    <path class="wall" d="M46 12h7v14h-7zM14 30h44v28h-44z"/>
    <path class="roof" d="M8 32l28-24l28 24z"/>
    <path class="door" d="M21 58v-14a6 6 0 0 1 12 0v14z"/>
    <path class="window" d="M40 39h12v11h-12zM46 39v11"/>
    <g transform="translate(80 24)"><Order is_served={is_served}/></g>
  </g>
}

// The bubble over a customer's house, which holds a parcel until they have it.
view Order(is_served: Bool) {
  <g class="order">
    <path class="bubble" d="M-12 9a15 15 0 1 1 7 5l-11 5z"/>
    if is_served {
      <path
        class="star"
        d="M0-10l3 6.5l7 .8l-5.2 4.7l1.4 7l-6.2-3.5l-6.2 3.5l1.4-7l-5.2-4.7l7-.8z"
      />
    } else {
      <path class="parcel" d="M-8-7h16v14h-16zM-2-7v6h4v-6"/>
    }
  </g>
}

view Depot() {
  <g class="inked">
    <path class="concrete" d="M12 58v-34l25-12v12l25-12v12l26-12v46z"/>
    <path class="wall" d="M20 58v-24h34v24zM20 40h34M20 46h34M20 52h34"/>
    <path class="wall" d="M62 34h18v12h-18zM62 34l9 7l9-7"/>
  </g>
}

view Woods() {
  for (x, y) in [(30, 50), (70, 58), (44, 86)] key x {
    <g class="faint" transform="translate({x} {y})">
      <path class="leaves" d="M-8-10a9 9 0 0 1-3-16a11 11 0 0 1 22 0a9 9 0 0 1-3 16z"/>
      <path d="M0 0v-22m0 9l5-5M-6 0h12"/>
    </g>
  }
}

view Cottages() {
  for (x, y) in [(32, 46), (66, 82)] key x {
    <g class="faint" transform="translate({x} {y})">
      <path class="wall" d="M-16 0v-16h32v16zM-9 0v-10h7v10M4-10h6v5h-6z"/>
      <path class="thatch" d="M-20-16l7-13h26l7 13z"/>
    </g>
  }
}

view Field() {
  <g class="faint">
    <rect class="crop" x="12" y="14" width="76" height="72" rx="7"/>
    <path class="furrows" d="M22 28h56M22 39h56M22 50h56M22 61h56M22 72h56"/>
  </g>
}

view Mill() {
  <g class="faint">
    <path class="wall" d="M36 86l6-44h16l6 44zM46 86v-11h8v11"/>
    <path class="thatch" d="M40 43a10 11 0 0 1 20 0z"/>
    for angle in [35, 125, 215, 305] {
      <path class="wall" transform="translate(50 40) rotate({angle})" d="M0 0v-31h9v22h-9m0-11h9"/>
    }
  </g>
}

view Chapel() {
  <g class="faint">
    <path class="wall" d="M42 84v-22h38v22zM22 84v-42h20v42zM28 84v-10a4 4 0 0 1 8 0v10"/>
    <path class="slate" d="M19 42l13-29l13 29zM42 62v-13h33l9 13z"/>
    <path d="M32 50v7M52 69v7M62 69v7M72 69v7"/>
  </g>
}

view Flock() {
  for (x, y) in [(32, 34), (64, 68)] key x {
    <g class="faint" transform="translate({x} {y})">
      <path d="M-6 6v8M6 6v8"/>
      <ellipse class="wall" rx="13" ry="9"/>
      <ellipse class="muzzle" cx="13" cy="-3" rx="5" ry="4"/>
    </g>
  }
}

view Water() {
  <rect class="water" width="100" height="100"/>
  <path class="ripples" d="M16 28q5-6 10 0t10 0t10 0M54 54q5-6 10 0t10 0t10 0M24 80q5-6 10 0t10 0"/>
}

// The line round the van's body and wheels.
pub const van_outline =
  "M19 77v-27q0-6 6-6h36q5 0 7 4l6 12q8 2 8 8v9h-7a7 7 0 0 1-14 0h-21a7 7 0 0 1-14 0z"

// The van, as it stands in the low lane of a square.
pub view Van(is_running: Bool = false) {
  <ellipse class="van-shadow" cx="50" cy="84" rx="32" ry="4"/>
  <g class="inked">
    <g class.rumbling={is_running}>
      <path class="paint" d="M19 77v-27q0-6 6-6h36q5 0 7 4l6 12q8 2 8 8v9z"/>
      <path class="glass" d="M56 49h6l6 12h-12z"/>
      <path class="wall" d="M27 52h20v13h-20zM27 52l10 8l10-8"/>
      <path class="lamp" d="M78 65h4v5h-4z"/>
    </g>
    for x in [33, 68] {
      <circle class="tire" cx={x} cy="77" r="7"/>
      <circle class="wall" cx={x} cy="77" r="3.5"/>
    }
  </g>
}
