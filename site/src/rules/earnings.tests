// Where a plan and a stamp go, whatever is done to their town.
import ./bench { Bench, Choice, Spot, Start, Step, Steps }
import ./notation { read_plan }
import ./own_town { OwnTown, Puzzle }
import ./paper { Move }
import ./score { Stamp, moves_to_win }
import ./town { Town }

const corner = Spot { x: 0, y: 1 }

// With one square to paint and two amounts of fuel, a town often comes back to an earlier puzzle.
// Checks end at once, so that it often passes as one.
fn kept_close(step: Step) -> Step {
  match step {
    :pave(_) => :pave(corner)
    :flood(_) | :graze(_) => :graze(corner)
    :fuel(beats) => :fuel(3 + beats % 2)
    :start_check | :finish_check_late => :check
    else => step
  }
}

// What a player sees of a town that isn't a draft.
data Sight { puzzle: Puzzle, sheet: Town, plan: List<Move?>, stamp: Stamp }

fn sight_of(town: OwnTown) -> Sight? {
  (puzzle, level) = (try town.puzzle(), try town.level())
  Sight { puzzle, sheet: level.town, plan: try town.pass?.earnings.plan, stamp: town.stamp() }
}

fn moves_on(sheet: Town, plan: [Move?]) -> Int { moves_to_win(sheet, plan) else Int.max_value() }

fn Sight.is_same_puzzle_as(self, earlier: Sight) -> Bool {
  @puzzle == earlier.puzzle
    and moves_on(@sheet, earlier.plan) <= moves_on(earlier.sheet, earlier.plan)
}

test "a town shows only a plan that won its puzzle, and that still wins with no more moves" (
  start: Start,
  first_win: Choice?,
  steps: Steps,
) {
  set_time_limit(120s)
  var bench = Bench(start.layout, first_win)
  for step in steps.map(kept_close) {
    bench.follow(step)
    expect (bench.town.stamp() == :unsolved) == (bench.town.pass?.earnings.plan else []).is_empty()
    if sight_of(bench.town) is some(now) and not now.plan.is_empty() {
      moves = moves_on(now.sheet, now.plan)
      expect bench.wins.any(
        won => won.puzzle == now.puzzle and won.plan == now.plan and moves <= won.moves
      )
    }
  }
}

test "a town that's again the puzzle that it last was has the plan and the stamp that it last had" (
  start: Start,
  first_win: Choice?,
  steps: Steps,
) {
  set_time_limit(120s)
  var bench = Bench(start.layout, first_win)
  var last = sight_of(bench.town) else panic("each start passes")
  for step in steps.map(kept_close) {
    bench.follow(step)
    now = sight_of(bench.town) else continue
    is_same = now.is_same_puzzle_as(last)
    if step is :undo | :redo {
      // These may also bring back an older plan or stamp, which the puzzle had forgotten.
      if is_same and last.is_same_puzzle_as(now) and last.stamp != :unsolved {
        expect now.plan == last.plan and Int(now.stamp) >= Int(last.stamp)
      }
    } else if step is not :win(_) {
      expect (now.plan, now.stamp)
        == if is_same { (last.plan, last.stamp) } else { ([], :unsolved) }
    }

    last = now
  }
}

test "Undo to a size whose par was still in doubt keeps a plan that wins at that size" {
  var bench = Bench(Start.ledge.layout, none)
  narrowest = copy bench.town
  for step in [Step.widen, :widen, :answer] { bench.follow(step) }

  // This wins with 7 columns or 8, and not with 6.
  plan = read_plan("BD FH .")
  puzzle = bench.town.puzzle() else panic("its par holds")
  bench.town.record_plan(puzzle, plan, 2)
  bench.town.record_win(puzzle, plan, 2)
  for step in [Step.undo, :answer] { bench.follow(step) }
  expect bench.town.standing() == :passed(2)
    and bench.town.stamp() == :perfect
    and bench.town.pass?.earnings.plan == plan
  bench.follow(:undo)
  expect bench.town == narrowest
}

test "Undo brings back a plan that was forgotten, though the puzzle has passed again without it" {
  var bench = Bench(Start.gap.layout)
  won = copy bench.town
  for step in [Step.fuel(4), :pave(corner), :check, :undo, :fuel(3), :check] { bench.follow(step) }
  expect bench.town.puzzle() == won.puzzle() and bench.town.stamp() == :unsolved
  for _ in 0..2 { bench.follow(:undo) }
  expect bench.town == won
}
