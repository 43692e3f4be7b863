import sim
import ./layout { Layout, drawn }
import ./levels { Level, can_be_solved, levels }
import ./notation { read_plan }

pub fn solve(town: Town, fuel: Size) -> List<Move?>? {
  var search = Search(town, fuel)
  loop {
    match search.step() {
      :searching(_) => {}
      :solved(slots) => return slots
      :unsolved => return none
    }
  }
}

fn par_of(town: Town, fuel: Size) -> Int? { solve(town, fuel).map(slots => count_moves(slots)) }

test "the twelve have the pars that they were given" {
  expect levels.filter_map(level => par_of(level.town, level.solution.size))
    == [1, 2, 1, 2, 1, 3, 2, 2, 3, 4, 4, 5]
}

test "less fuel can take more moves, or leave no way to win" {
  (drawbridge, lands_end) = (levels[3].town, levels[8].town)
  expect par_of(drawbridge, 7) == 2 and par_of(drawbridge, 6) == 4
  expect par_of(lands_end, 8) == 5 and par_of(lands_end, 6) is none

  river = Town(["D__h~~h", "......."])
  expect par_of(river, 4) == 1 and par_of(river, 3) == 2

  avenue = Town(["D____h", "......"])
  expect par_of(avenue, 5) == 0 and par_of(avenue, 4) == 1
}

test "a flap brings a customer down from the back only if they end up in the van's lane" {
  front: List<Text> = ["  ..", "D_..", "...."]
  expect par_of(Town(front, back: ["  H."]), 3) == 1
  expect par_of(Town(front, back: ["  h."]), 3) is none
}

test "a long search says how far it has got, and never goes back" {
  town = Town(["D______", "_______", "H_____H"], back: List.filled(3, "_______"))
  var search = Search(town, 7), seen = List<(Int, F64)>()
  while search.step() is :searching(headway) { seen.push((headway.moves, headway.share)) }
  expect seen.any(((_, share)) => share > 0.0) and seen.all(((_, share)) => share < 1.0)
  expect every i in 1..seen.size { seen[i - 1].0 < seen[i].0 or seen[i - 1].1 < seen[i].1 }
}

test "one more column leaves only some of the twelve at their pars" {
  var kept = List<Text>()
  for level in levels.filter(level => level.town.width < 9) {
    layout = Layout.copy_of(level.town, level.solution.size)
    town = layout.resized(layout.columns + 1, layout.rows).town()
    is_kept = confirm(town, level.solution) is not none
    expect is_kept == (par_of(town, layout.fuel) == level.par())
    if is_kept { kept.push(level.name) }
  }

  expect kept == ["Nobridge", "Drawbridge", "The Jetty", "Paper Ferry"]
}

test "a par is confirmed by a new solution if need be, and not by an old one that can be bettered" {
  taller = drawn(["._.", "D_.", ".#.", "..."], back: ["...", "...", "..H"]).town()
  expect confirm(taller, read_plan(". SQ .")) == read_plan(". TP .")

  (ford, long_way) = (Town(["D~~hh", ".....", "....."]), read_plan("DB SQ ."))
  expect moves_to_win(ford, long_way) == 2 and confirm(ford, long_way) is none
}

type Fuel = Size where 3 <= it <= 6

// Mostly lower streets, so that many of these towns can be won.
fn draw_row() -> Text {
  List.filled_by(5, _ => Text(["_", "_", "_", "_", "^", ".", "."][Sim.below(7)])).join("")
}

test "the search agrees with trying every plan, a beat at a time" (fuel: Fuel, is_high: Bool) {
  set_time_limit(120s)
  var rows = List.filled_by(6, _ => draw_row())
  rows[1] = "D" + rows[1][1..]
  for house in ["h", if is_high { "H" } else { "h" }] {
    (y, x) = (Sim.below(6), 1 + Sim.below(4))
    rows[y] = rows[y][..x] + house + rows[y][x + 1..]
  }

  town = Town(rows[..3], back: rows[3..])
  level = Level { name: "", brief: "", town, solution: List.filled(fuel, none) }
  if par_of(town, fuel) is some(par) {
    expect can_be_solved(level, par) and not can_be_solved(level, par - 1)
  } else {
    expect not can_be_solved(level, max_par)
  }
}
