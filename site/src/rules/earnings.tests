// Where a plan and a stamp go, whatever is done to their town.
import extra/undo
import ./design { Design }
import ./fold { Cell }
import ./layout { Layout, drawn }
import ./notation { read_plan }
import ./own_town { OwnTown, Puzzle, answer }
import ./paper { Face, Move }
import ./score { Stamp, moves_to_win }
import ./search { solve }
import ./town { Tile, Town }

// At each size of these, some of `plans` win and some don't. The ledge has par 2.
table Start | layout: Layout {
  gap       | drawn(["D#.", "..."], back: [".#h"])
  ford      | drawn(["D~~h", "...."])
  ledge     | drawn(["D.._#.", "......"], back: [".....h"])
}

const plans: List<Text> = [
  "DB . .", "CE . .", "DB RP .", "BD . .", "AC . .", "EC . .", "BD GE .", "BD FH .", "BD GE u",
]

type Choice = Int where 0 <= it <= 3

type Step =
  | widen
  | narrow
  | deepen
  | pave
  | graze
  | refuel
  | check
  | settle
  | win(Choice)
  | undo
  | redo

type Steps = List<Step> where it.size <= 30

fn edited(layout: Layout, step: Step) -> Layout {
  (columns, rows, corner) = (layout.columns, layout.rows, Face { home: Cell { x: 0, y: 1 } })
  match step {
    :widen => layout.resized(min(columns + 1, 8), rows)
    :narrow => layout.resized(max(columns - 1, 3), rows)
    :deepen => layout.resized(columns, 3)
    :pave => layout.painted(corner, Tile.low_street)
    :graze => layout.painted(corner, Tile.sheep)
    :refuel => layout.with_fuel(7 - layout.fuel)
    else => layout
  }
}

data Win { puzzle: Puzzle, plan: List<Move?>, moves: Int }

// Plans and runs one of the ways to win, if the town can be played.
fn win(edit town: OwnTown, choice: Choice) -> Win? {
  (level, puzzle) = (try town.last_level(), try town.puzzle())
  wins = ([level.solution] + plans.map(text => read_plan(text)))
    .filter(plan => plan.size == level.solution.size)
    .filter_map(plan => Win { puzzle, plan, moves: try moves_to_win(level.town, plan) })

  won = wins[choice % wins.size]
  town.record_plan(puzzle, won.plan, won.moves)
  town.record_win(puzzle, won.plan, won.moves)
  won
}

fn check(edit town: OwnTown) {
  layout = copy town.design.layout
  solution = solve(layout.town(), layout.fuel) else return
  if layout.is_one_piece() and solution.any(slot => slot is not none) {
    town.approve(layout, solution)
  }
}

// A town in the workshop, and every win that it has had.
data Bench { town: OwnTown, history: undo.History<OwnTown>, wins: List<Win> = [] }

fn Bench.new(start: Start, first_win: Choice?) -> Bench {
  town = OwnTown { design: Design { name: "Hill", layout: start.layout } }
  var bench = Bench { town, history: undo.History<OwnTown>.new() }
  bench.follow(:check)
  if first_win is some(choice) { bench.follow(:win(choice)) }
  bench
}

fn Bench.follow(edit self, step: Step) {
  var other = copy @town
  match step {
    :check => check(edit @town)
    :settle => answer(edit @town, other)
    :win(choice) => if win(edit @town, choice) is some(won) { @wins.push(won) }
    :undo => if @history.undo(edit other) { @town.restore(other, :undo) }
    :redo => if @history.redo(edit other) { @town.restore(other, :redo) }
    else => {
      design = Design { ..other.design, layout: edited(other.design.layout, step) }
      if design != other.design { @history.change(edit @town, it => it.revise(design)) }
    }
  }
}

// What a player sees of a town that isn't a draft.
data Sight { puzzle: Puzzle, sheet: Town, plan: List<Move?>, stamp: Stamp }

fn sight_of(town: OwnTown) -> Sight? {
  (puzzle, level) = (try town.puzzle(), try town.last_level())
  Sight { puzzle, sheet: level.town, plan: try town.pass?.plan, stamp: town.stamp() }
}

fn moves_on(sheet: Town, plan: [Move?]) -> Int { moves_to_win(sheet, plan) else Int.max_value() }

fn Sight.is_same_puzzle_as(self, earlier: Sight) -> Bool {
  @puzzle == earlier.puzzle
    and moves_on(@sheet, earlier.plan) <= moves_on(earlier.sheet, earlier.plan)
}

test "a town shows only a plan that won its puzzle, and that still wins with no more moves" (
  start: Start,
  first_win: Choice?,
  steps: Steps,
) {
  set_time_limit(120s)
  var bench = Bench(start, first_win)
  for step in steps {
    bench.follow(step)
    expect (bench.town.stamp() == :unsolved) == (bench.town.pass?.plan else []).is_empty()
    if sight_of(bench.town) is some(now) and not now.plan.is_empty() {
      moves = moves_on(now.sheet, now.plan)
      expect bench.wins.any(
        won => won.puzzle == now.puzzle and won.plan == now.plan and moves <= won.moves
      )
    }
  }
}

test "a town that's again the puzzle that it last was has the plan and the stamp that it last had" (
  start: Start,
  first_win: Choice?,
  steps: Steps,
) {
  set_time_limit(120s)
  var bench = Bench(start, first_win)
  var last = sight_of(bench.town) else panic("each start passes")
  for step in steps {
    bench.follow(step)
    now = sight_of(bench.town) else continue
    is_same = now.is_same_puzzle_as(last)
    if step is :undo | :redo {
      // These may also bring back an older plan or stamp, which the puzzle had forgotten.
      if is_same and last.is_same_puzzle_as(now) and last.stamp != :unsolved {
        expect now.plan == last.plan and Int(now.stamp) >= Int(last.stamp)
      }
    } else if step is not :win(_) {
      expect (now.plan, now.stamp)
        == if is_same { (last.plan, last.stamp) } else { ([], :unsolved) }
    }

    last = now
  }
}

test "Undo to a size whose par was still in doubt keeps a plan that wins at that size" {
  var town = OwnTown { design: Design { name: "Ledge", layout: Start.ledge.layout } }
  check(edit town)
  var steps = List<OwnTown>()
  for _ in 0..2 {
    steps.push(town)
    town.revise(Design { ..town.design, layout: edited(town.design.layout, :widen) })
  }

  // This wins with 7 columns or 8, and not with 6.
  plan = read_plan("BD FH .")
  answer(edit town, copy town)
  puzzle = town.puzzle() else panic("its par holds")
  town.record_plan(puzzle, plan, 2)
  town.record_win(puzzle, plan, 2)
  town.restore(steps[1], :undo)
  answer(edit town, copy town)
  expect town.has_passed() and town.stamp() == :perfect and town.pass?.plan == plan
  town.restore(steps[0], :undo)
  expect town == steps[0]
}

test "Undo brings back a plan that was forgotten, though the puzzle has passed again without it" {
  var bench = Bench(:gap, 0)
  won = copy bench.town
  for step in [Step.refuel, :pave, :check, :undo, :refuel, :check] { bench.follow(step) }
  expect bench.town.puzzle() == won.puzzle() and bench.town.stamp() == :unsolved
  for _ in 0..2 { bench.follow(:undo) }
  expect bench.town == won
}
