// A town as the workshop draws it: its squares and its fuel, always within the limits.
import json { Json }
import ./fold { Cell }
import ./paper { Face, Side }
import ./town { Tile, Town }

pub type Columns = Int where 3 <= it <= 9
pub type Rows = Int where 2 <= it <= 4
pub type Fuel = Int where 3 <= it <= 10

// What's printed on the two sides of a square of paper.
pub data Print { front: Tile = :meadow, back: Tile = :meadow }
pub Print is Json

// Why a layout can't be made, or can't be changed in some way.
pub table Refusal | reason: Str {
  paints_depot    | "The depot can't be painted over. Place it somewhere else first."
  holes_depot     | "A hole goes through both sides, and this one would take the depot. Place it somewhere else first."
  cuts_depot      | "That would cut off the depot. Place it somewhere else first."
  depot_on_back   | "The depot has to be on the front."
  no_depot        | "A town needs a depot."
  many_depots     | "A town can have only one depot."
  bad_columns     | "A town has 3 to 9 columns."
  bad_rows        | "A town has 2 to 4 rows."
  bad_fuel        | "A town has 3 to 10 beats of fuel."
}

// The squares go row by row from the top, and none is a hole. `depot` is a position among them.
pub type Layout {
  pub readonly columns: Columns,
  pub readonly rows: Rows,
  pub readonly fuel: Fuel,
  pub readonly squares: List<Print?>,
  pub readonly depot: Size,
}
  claim @squares.size == @columns * @rows

  // There's always just one depot, and it's on the front.
  claim @depot < @squares.size
  claim every i in 0..@squares.size { (@squares[i]?.front == :depot) == (i == @depot) }
  claim every square in @squares { square?.back != :depot }

pub Layout is Json

// Fails if these break a limit.
pub fn Layout.new(columns: Int, rows: Int, fuel: Int, squares: List<Print?>) -> Layout {
  require squares.size == columns * rows
  claim if succeeds {
    (result.columns, result.rows, result.fuel) == (columns, rows, fuel)
      and result.squares == squares
  }

  // It refuses nothing that a layout can hold.
  claim every layout: Layout {
    if (layout.columns, layout.rows, layout.fuel) == (columns, rows, fuel)
        and layout.squares == squares {
      succeeds and result == layout
    }
  }

  across = Columns.of(columns) else fail Refusal.bad_columns
  down = Rows.of(rows) else fail Refusal.bad_rows
  beats = Fuel.of(fuel) else fail Refusal.bad_fuel
  if squares.any(square => square?.back == :depot) { fail Refusal.depot_on_back }
  depot = squares.find_where(square => square?.front == :depot) else fail Refusal.no_depot
  if squares.find_last_where(square => square?.front == :depot) != depot {
    fail Refusal.many_depots
  }

  Layout { columns: across, rows: down, fuel: beats, squares, depot }
}

pub fn Layout.copy_of(town: Town, fuel: Int) -> Layout {
  squares = List.filled_by(town.width * town.height, i => {
    front = Face { home: Cell { x: i % town.width, y: i / town.width } }
    if not town.sheet.squares.has(front.home) { return none }
    some(Print { front: town.tile(front), back: town.tile(front.other_side()) })
  })

  Layout(town.width, town.height, fuel, squares) catch _ {
    panic("the game's towns keep the limits")
  }
}

pub const blank_sheet: Layout =
  Layout.copy_of(Town(["D......", ".......", ".......", "......."]), 6)

pub fn Layout.has(self, cell: Cell) -> Bool { 0 <= cell.x < @columns and 0 <= cell.y < @rows }

fn Layout.index_of(self, cell: Cell) -> Int { cell.y * @columns + cell.x }

fn Layout.cell_at(self, index: Int) -> Cell { Cell { x: index % @columns, y: index / @columns } }

// The front row by row, and then the back, holes and all.
pub fn Layout.faces(self) -> List<Face> {
  Side.all.flat_map(side => List.filled_by(@squares.size, i => Face { home: @cell_at(i), side }))
}

// This is none at a hole, and off the sheet.
pub fn Layout.square_at(self, cell: Cell) -> Print? {
  if @has(cell) { @squares[@index_of(cell)] } else { none }
}

pub fn Print.on(self, side: Side) -> Tile {
  if side == :front { @front } else { @back }
}

pub fn Layout.tile_at(self, face: Face) -> Tile? { @square_at(face.home)?.on(face.side) }

// A brush of none makes a hole.
pub fn Layout.painted(self, face: Face, brush: Tile?) -> Layout {
  require @has(face.home)

  spec at = @index_of(face.home)
  claim fails == match brush {
    none => at == @depot
    some(:depot) => face.side == :back
    some(_) => at == @depot and face.side == :front
  }

  claim if succeeds {
    (result.columns, result.rows, result.fuel) == (@columns, @rows, @fuel)
      and result.tile_at(face) == brush
      and result.tile_at(face.other_side())
        == if brush is none { none } else { some(@tile_at(face.other_side()) else :meadow) }
  }

  // No other square changes, except that the depot leaves a plain street when it moves.
  claim if succeeds {
    every i in 0..@squares.size {
      i == at
        or if i == @depot and brush == :depot {
          result.squares[i]?.front == :low_street and result.squares[i]?.back == @squares[i]?.back
        } else {
          result.squares[i] == @squares[i]
        }
    }
  }

  index = @index_of(face.home)
  var squares = copy @squares, depot = @depot
  if brush is none and index == @depot { fail Refusal.holes_depot }
  if brush == :depot {
    if face.side == :back { fail Refusal.depot_on_back }
    squares[depot] = with_tile(squares[depot], :front, :low_street)
    depot = index
  } else if index == @depot and face.side == :front {
    fail Refusal.paints_depot
  }

  squares[index] = if brush is some(tile) {
    with_tile(squares[index], face.side, tile)
  } else {
    none
  }

  Layout { ..self, squares, depot }
}

fn with_tile(square: Print?, side: Side, tile: Tile) -> Print? {
  before = square else Print {}
  if side == :front { Print { ..before, front: tile } } else { Print { ..before, back: tile } }
}

// Adds meadow, or cuts, at the right and the bottom.
pub fn Layout.resized(self, columns: Columns, rows: Rows) -> Layout {
  claim fails == (@cell_at(@depot).x >= columns or @cell_at(@depot).y >= rows)
  claim if succeeds {
    (result.columns, result.rows, result.fuel) == (columns, rows, @fuel)
      and every i in 0..result.squares.size {
        cell = result.cell_at(i)
        result.squares[i] == if @has(cell) { @square_at(cell) } else { some(Print {}) }
      }
  }

  depot = @cell_at(@depot)
  if depot.x >= columns or depot.y >= rows { fail Refusal.cuts_depot }
  squares = List.filled_by(columns * rows, i => {
    cell = Cell { x: i % columns, y: i / columns }
    if @has(cell) { @square_at(cell) } else { some(Print {}) }
  })

  Layout { columns, rows, fuel: @fuel, squares, depot: depot.y * columns + depot.x }
}

pub fn Layout.with_fuel(self, fuel: Fuel) -> Layout { Layout { ..self, fuel } }

fn bare_tile(tile: Tile) -> Tile {
  if tile.is_scenery() { :meadow } else { tile }
}

// The same sheet with meadow for all of its scenery, which is all that the game's rules see of it.
pub fn Layout.bare(self) -> Layout {
  claim (result.columns, result.rows, result.fuel, result.depot) == (@columns, @rows, @fuel, @depot)

  squares = @squares.map(square => square.map(print => Print {
    front: bare_tile(print.front),
    back: bare_tile(print.back),
  }))

  Layout { ..self, squares }
}

// The bare sheet, with meadow added until it's as large as any. No decorating changes this.
pub fn Layout.skeleton(self) -> Layout {
  @bare().resized(9, 4) catch _ { panic("growing keeps the depot") }
}

// Whether painting scenery and adding meadow can make this of the earlier layout. That doesn't say
// that it has the same par, since more paper folds differently.
pub fn Layout.decorates(self, earlier: Layout) -> Bool {
  @columns >= earlier.columns and @rows >= earlier.rows and @skeleton() == earlier.skeleton()
}

// Painting leaves the bare sheet alone exactly when it changes nothing, or only scenery for
// scenery.
pub proof fn only_scenery_is_for_looks(layout: Layout, face: Face, brush: Tile?) {
  require layout.has(face.home)

  spec under = layout.tile_at(face)
  claim if layout.painted(face, brush) returns painted {
    (painted.bare() == layout.bare())
      == (brush == under or (brush?.is_scenery() == true and under?.is_scenery() == true))
  }
}

// Adding columns or rows counts as decorating, and removing any doesn't.
pub proof fn only_growing_decorates(layout: Layout, columns: Columns, rows: Rows) {
  claim if layout.resized(columns, rows) returns resized {
    resized.decorates(layout) == (columns >= layout.columns and rows >= layout.rows)
  }
}

// One side's squares, in the symbols that `Town.new` reads.
pub fn Layout.symbols(self, side: Side) -> List<u8> {
  @squares.map(square => if square is some(print) { print.on(side).symbol } else { ' ' })
}

pub fn Layout.town(self) -> Town {
  [front, back] = Side.all.map(side => @symbols(side).chunks(@columns).map(row => row.utf8_lossy()))
    else panic("a sheet has two sides")
  Town(front, back: back)
}

// Squares that touch only at a corner aren't joined.
pub fn Layout.is_one_piece(self) -> Bool {
  var joined: List<Cell> = [@cell_at(@depot)], done = 0
  while done < joined.size {
    from = joined[done]
    for (dx, dy) in [(1, 0), (-1, 0), (0, 1), (0, -1)] {
      next = Cell { x: from.x + dx, y: from.y + dy }
      if @square_at(next) is not none and not joined.has(next) { joined.push(next) }
    }

    done += 1
  }

  joined.size == @squares.count(square => square is not none)
}
