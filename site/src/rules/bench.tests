// A town in the workshop with its Undo, on which tests play edits, checks and wins with no page.
import extra/undo
import ./design { Design }
import ./fold { Cell }
import ./layout { Fuel, Layout, drawn }
import ./notation { read_plan }
import ./own_town { OwnTown, Puzzle }
import ./paper { Face, Move }
import ./plan { count_moves }
import ./score { moves_to_win }
import ./search { confirm, solve }
import ./town { Tile }

// The river's par outlasts any added meadow, and the flaps' pars don't. At each size of the other
// three, some of `plans` win and some don't. The ledge and the two flaps have par 2.
pub table Start | layout: Layout {
  river         | drawn(["D__h~~h", "......."], fuel: 4)
  flap          | drawn(["..__", "D_.."], back: ["...^", "^..h"])
  two_flaps     | drawn(["..__.", "D_..."], back: ["...^", "^..h"])
  gap           | drawn(["D#.", "..."], back: [".#h"])
  ford          | drawn(["D~~h", "...."])
  ledge         | drawn(["D.._#.", "......"], back: [".....h"])
}

const plans: List<Text> = [
  "DB . .", "CE . .", "DB RP .", "BD . .", "AC . .", "EC . .", "BD GE .", "BD FH .", "BD GE u",
  ". GE . .",
]

// One of the ways to win a town. The first is its own solution.
pub type Choice = Int where 0 <= it <= 3

pub data Win { puzzle: Puzzle, plan: List<Move?>, moves: Int }

// Plans and runs one of the ways to win, if the town can be played.
pub fn win(edit town: OwnTown, choice: Choice = 0) -> ignorable Win? {
  (level, puzzle) = (try town.level(), try town.puzzle())
  wins = ([level.solution] + plans.map(text => read_plan(text)))
    .filter(plan => plan.size == level.solution.size)
    .filter_map(plan => Win { puzzle, plan, moves: try moves_to_win(level.town, plan) })

  won = wins[choice % wins.size]
  town.record_plan(puzzle, won.plan, won.moves)
  town.record_win(puzzle, won.plan, won.moves)
  won
}

pub fn check(edit town: OwnTown) {
  layout = copy town.design.layout
  solution = solve(layout.town(), layout.fuel) else return
  if layout.is_one_piece() and count_moves(solution) > 0 { town.approve(layout, solution) }
}

// Gives a town the answer to the question that it had when it was `asker`.
pub fn answer(edit town: OwnTown, asker: OwnTown) {
  if asker.standing() is :in_doubt(par) and asker.pass is some(pass) {
    town.settle(asker.design.layout, par, confirm(asker.design.layout.town(), pass.solution))
  }
}

// A square on the front. One that's off the sheet stands for the last in its row.
pub data Spot { x: Int where 0 <= it <= 6, y: Int where 0 <= it <= 1 }

// A late check is of the drawing as it was at `start_check`, and a late answer is to the oldest
// question that has had none.
pub type Step =
  | pave(Spot)
  | flood(Spot)
  | graze(Spot)
  | fuel(Fuel)
  | widen
  | narrow
  | deepen
  | rename
  | check
  | start_check
  | finish_check_late
  | answer
  | answer_late
  | win(Choice)
  | undo
  | redo

pub type Steps = List<Step> where it.size <= 30

pub data Bench {
  town: OwnTown,
  history: undo.History<OwnTown>,
  being_checked: Layout,
  asker: OwnTown,
  wins: List<Win> = [],
}

// The town starts checked, and has been won unless `first_win` is none.
pub fn Bench.new(layout: Layout, first_win: Choice? = 0) -> Bench {
  town = OwnTown { design: Design { name: "Hill", layout } }
  var bench = Bench {
    town,
    history: undo.History<OwnTown>.new(),
    being_checked: layout,
    asker: town,
  }

  bench.follow(:check)
  if first_win is some(choice) { bench.follow(:win(choice)) }
  bench
}

pub fn Bench.follow(edit self, step: Step) {
  var other = copy @town
  match step {
    :check => check(edit @town)
    :start_check => @being_checked = @town.design.layout
    :finish_check_late => if solve(@being_checked.town(), @being_checked.fuel) is some(solution) {
      @town.approve(@being_checked, solution)
    }
    :answer => answer(edit @town, other)
    :answer_late => {
      answer(edit @town, @asker)
      @asker = @town
    }
    :win(choice) => if win(edit @town, choice) is some(won) { @wins.push(won) }
    :undo => if @history.undo(edit other) { @town.restore(other, :undo) }
    :redo => if @history.redo(edit other) { @town.restore(other, :redo) }
    :rename =>
      @revise(Design { ..other.design, name: if other.design.name == "" { "Dale" } else { "" } })
    else => @revise(Design { ..other.design, layout: edited(other.design.layout, step) })
  }

  if @asker.standing() is not :in_doubt(_) { @asker = @town }
}

fn Bench.revise(edit self, design: Design) {
  if design != @town.design { @history.change(edit @town, it => it.revise(design)) }
}

fn edited(layout: Layout, step: Step) -> Layout {
  (columns, rows) = (layout.columns, layout.rows)
  match step {
    :pave(spot) => painted(layout, spot, :low_street)
    :flood(spot) => painted(layout, spot, :water)
    :graze(spot) => painted(layout, spot, :sheep)
    :fuel(beats) => layout.with_fuel(beats)
    :widen => layout.resized(min(columns + 1, 9), rows)
    :narrow => layout.resized(max(columns - 1, 3), rows)
    :deepen => layout.resized(columns, min(rows + 1, 4))
    else => panic("only an edit changes the layout")
  }
}

// Paint that's refused changes nothing.
fn painted(layout: Layout, spot: Spot, tile: Tile) -> Layout {
  home = Cell { x: min(spot.x, layout.columns - 1), y: spot.y }
  layout.painted(Face { home }, tile) catch _ { layout }
}
