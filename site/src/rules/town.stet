// What's printed on the two sides of a sheet.
import json { Json }
import ./fold { Cell }
import ./paper { Face, Paper, Side }

// A street runs right across its square, through the upper half or the lower.
pub type Lane = high | low

pub table Tile | symbol: u8 | lane: Lane? {
  meadow       | '.'        | none
  woods        | 't'        | none
  cottages     | 'c'        | none
  field        | 'f'        | none
  mill         | 'm'        | none
  chapel       | 'k'        | none
  sheep        | 's'        | none
  water        | '~'        | none
  depot        | 'D'        | :low
  low_street   | '_'        | :low
  high_street  | '^'        | :high
  low_house    | 'h'        | :low
  high_house   | 'H'        | :high
}

pub Tile is Json

pub fn Tile.has_customer(self) -> Bool { self is :low_house | :high_house }

pub fn Tile.is_scenery(self) -> Bool {
  claim result
    == (self is :meadow | :water | :woods | :cottages | :field | :mill | :chapel | :sheep)

  @lane is none
}

pub data Town {
  width: Int,
  height: Int,
  sheet: Paper,
  tiles: Map<Face, Tile>,
  depot: Face,
  customers: List<Face>,
}

// Reads rows of Tile's symbols, in which a space is a hole in the paper. The back is written as it
// looks through the paper, so a square is in the same row and column on both sides.
pub fn Town.new(front: [Text], back: [Text] = []) -> Town {
  printed = read_side(front, :front) + read_side(back, :back)
  (depot, _) = printed.first_where(((_, tile)) => tile == :depot) else panic("a town needs a depot")
  Town {
    width: front[0].size,
    height: front.size,
    sheet: Paper { squares: read_side(front, :front).map(((face, _)) => face.home) },
    tiles: Map.of(printed, entry => entry),
    depot,
    customers: printed.filter(((_, tile)) => tile.has_customer()).map(((face, _)) => face),
  }
}

fn read_side(rows: [Text], side: Side) -> List<(Face, Tile)> {
  var printed = List<(Face, Tile)>()
  for y, row in rows {
    for x, symbol in row.bytes {
      if symbol == ' ' { continue }
      tile = Tile.all.first_where(kind => kind.symbol == symbol) else panic("unknown map symbol")
      printed.push((Face { home: Cell { x, y }, side }, tile))
    }
  }

  printed
}

pub fn Town.tile(self, face: Face) -> Tile { @tiles.get(face) else :meadow }

pub fn Town.has_streets_on_back(self) -> Bool {
  @tiles.any((face, tile) => face.side == :back and tile.lane is not none)
}
