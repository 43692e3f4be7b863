// The two sides of an unfolded sheet, as the flat copy and the workshop both draw them.
import ../drawing/pose { square_size }
import ../drawing/trail { corner_of, letters_of, top_of }
import ../rules/paper { Face, Side }
import ../rules/town { Town }
import ./scenery { Square }

fn width_of(town: Town) -> F64 { F64(town.width) * square_size }

fn side_height(town: Town) -> F64 { F64(town.height) * square_size }

// Room for both sides, with their letters and captions.
pub fn view_box(town: Town) -> Text {
  "-44 -86 {width_of(town) + 60.0} {top_of(town, :back) + side_height(town) + 138.0}"
}

table caption(side: Side, has_streets_on_back: Bool) -> Str {
  :front | _     => "Front"
  :back  | true  => "Back, as if seen through the paper"
  :back  | false => "Back, which has no streets"
}

pub view Caption(town: Town, side: Side) {
  top = top_of(town, side)

  // The captions keep out of the gap between the sides, which leaps cross.
  <text
    class="caption"
    y={if side == :front { top - 56.0 } else { top + side_height(town) + 40.0 }}
  >
    {caption(side, town.has_streets_on_back())}
  </text>
}

pub view FlatSide(town: Town, side: Side, visited: [Face] = []) {
  <rect class="backing" y={top_of(town, side)} width={width_of(town)} height={side_height(town)}/>
  for home in town.sheet.squares key home {
    corner = corner_of(town, Face { home, side })
    <rect class="border" x={corner.x} y={corner.y} width="100" height="100"/>
  }
  for home in town.sheet.squares key home {
    face = Face { home, side }
    <g transform="translate({corner_of(town, face).text()})">
      <Square town={town} face={face} is_served={visited.has(face)}/>
    </g>
  }
}

pub view Letters(town: Town, side: Side) {
  for letter in letters_of(town, side) {
    <text class="letter" x={letter.at.x} y={letter.at.y}>{letter.name}</text>
  }
}
