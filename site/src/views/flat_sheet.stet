// The two sides of an unfolded sheet, as the flat copy and the workshop both draw them.
import ../drawing/pose { square_size }
import ../drawing/trail { corner_of, letters_of, top_of }
import ../rules/paper { Face, Side }
import ../rules/town { Town }
import ./scenery { Square }

fn width_of(town: Town) -> F64 { F64(town.width) * square_size }

fn side_height(town: Town) -> F64 { F64(town.height) * square_size }

// Under a sheet with fewer columns than this, the back's caption takes two lines.
const least_columns_for_one_line = 6
const line_height = 36.0

// How far the end of the back's caption is below its start.
fn caption_drop(town: Town) -> F64 {
  if town.width < least_columns_for_one_line { line_height } else { 0.0 }
}

// Room for both sides, with their letters and captions.
pub fn view_box(town: Town) -> Text {
  height = top_of(town, :back) + side_height(town) + caption_drop(town) + 138.0
  "-44 -86 {width_of(town) + 60.0} {height}"
}

table back_caption(has_streets: Bool) -> (Str, Str) {
  true  => ("Back, as if seen ", "through the paper")
  false => ("Back, which has ", "no streets")
}

// The captions keep out of the gap between the sides, which leaps cross.
pub view Caption(town: Town, side: Side) {
  top = top_of(town, side)
  (start, end) = back_caption(town.has_streets_on_back())
  drop = caption_drop(town)

  if side == :front {
    <text class="caption" y={top - 56.0}>"Front"</text>
  } else {
    <text class="caption" y={top + side_height(town) + 40.0}>
      {start}
      <tspan x={if drop > 0.0 { 0 }} dy={drop}>
        {end}
      </tspan>
    </text>
  }
}

pub view FlatSide(town: Town, side: Side, visited: [Face] = []) {
  <rect class="backing" y={top_of(town, side)} width={width_of(town)} height={side_height(town)}/>
  for home in town.sheet.squares key home {
    corner = corner_of(town, Face { home, side })
    <rect class="border" x={corner.x} y={corner.y} width="100" height="100"/>
  }
  for home in town.sheet.squares key home {
    face = Face { home, side }
    <g transform="translate({corner_of(town, face).text()})">
      <Square town={town} face={face} is_served={visited.has(face)}/>
    </g>
  }
}

pub view Letters(town: Town, side: Side) {
  for letter in letters_of(town, side) {
    <text class="letter" x={letter.at.x} y={letter.at.y}>{letter.name}</text>
  }
}
