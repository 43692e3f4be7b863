import ./bench { Bench, Choice, Start, Steps, answer, check, win }
import ./fold { Cell }
import ./layout { Columns, Rows, drawn }
import ./levels { can_be_solved }
import ./notation { read_plan }
import ./paper { Face }
import ./search { solve }
import ./town { Tile }

pub const river = Design { name: "River", layout: Start.river.layout }
const thirsty = Design { ..river, layout: river.layout.with_fuel(3) }

fn at_par_one(design: Design) -> Puzzle { Puzzle { skeleton: design.layout.skeleton(), par: 1 } }

pub fn won_river() -> OwnTown {
  var town = OwnTown { design: river }
  town.approve(river.layout, read_plan("GE . . ."))
  town.record_plan(at_par_one(river), read_plan(". GE . ."), 1)
  town.record_win(at_par_one(river), read_plan(". GE . ."), 1)
  town
}

test "a stamp goes by the best run" {
  var town = OwnTown { design: river }
  town.approve(river.layout, read_plan("GE . . ."))
  expect town.standing() == :passed(1) and town.stamp() == :unsolved
  for (moves, stamp) in [(2, Stamp.solved), (1, :perfect), (3, :perfect)] {
    town.record_win(at_par_one(river), read_plan("GE . . ."), moves)
    expect town.stamp() == stamp
  }
}

test "a new layout makes a draft, and going back brings back the par, the plan and the stamp" {
  var town = won_river()
  town.revise(thirsty)
  expect town == OwnTown { design: thirsty, remembered: won_river().memory() }
  expect town.stamp() == :unsolved
  town.restore(won_river(), :undo)
  expect town == won_river() and town.stamp() == :perfect
}

test "a new name keeps what was earned, and so does undoing one" {
  var town = won_river()
  town.revise(Design { ..river, name: "Brook" })
  expect town.level()?.name == "Brook" and town.pass == won_river().pass
  town.restore(OwnTown { design: river }, :undo)
  expect town == won_river()
}

test "only scenery that's painted over scenery keeps a town passed" {
  start = Design { ..river, layout: drawn(["D__h~~h", "t.....#"], back: ["^s"], fuel: 4) }
  scenery = [Tile.meadow, :water, :woods, :cottages, :field, :mill, :chapel, :sheep]
  var won = OwnTown { design: start }
  won.approve(start.layout, read_plan("GE . . ."))
  won.record_plan(at_par_one(start), read_plan(". GE . ."), 1)
  won.record_win(at_par_one(start), read_plan(". GE . ."), 1)
  for face in start.layout.faces() {
    for brush in Tile.all.map(tile => some(tile)) + [none] {
      layout = start.layout.painted(face, brush) catch _ { continue }
      under = start.layout.tile_at(face)
      var town = copy won
      town.revise(Design { ..start, layout })
      if brush == under or [brush, under].all(tile => scenery.any(kind => tile == kind)) {
        expect town.level()?.town == layout.town() and town.standing() == :passed(1)
        expect town.stamp() == :perfect and town.pass?.earnings.plan == read_plan(". GE . .")
      } else {
        expect town.pass is none
      }
    }
  }
}

test "only a draft can have a blank name" {
  nameless = Design { ..river, name: " " }
  var town = won_river(), draft = OwnTown { design: river }
  town.revise(nameless)
  town.restore(OwnTown { design: nameless }, :undo)
  draft.revise(nameless)
  expect town == won_river() and draft.design == nameless
}

test "a check, a plan or a win for some other layout is dropped" {
  var draft = OwnTown { design: thirsty }, town = won_river()
  draft.approve(river.layout, read_plan("GE . . ."))
  town.record_plan(at_par_one(thirsty), [], none)
  town.approve(river.layout, read_plan(". GE . ."))
  expect draft.pass is none and town == won_river()

  (plan, puzzle) = (read_plan("GE . . ."), at_par_one(river))
  var unwon = OwnTown { design: river }
  unwon.approve(river.layout, plan)
  unwon.record_win(at_par_one(thirsty), plan, 1)
  unwon.record_win(Puzzle { ..puzzle, par: 2 }, plan, 1)
  unwon.record_win(puzzle, read_plan("GE RP . ."), 1)
  expect unwon.stamp() == :unsolved
}

test "a saved town isn't played at a par that was found for something else" {
  // The old solution still wins on this street, but the true par is 0.
  street = Design { ..river, layout: drawn(["D__h___", "......."], fuel: 4) }
  var forged = OwnTown { ..won_river(), design: street }
  expect forged.level() is none

  // Decorating it doesn't make its par good.
  forged.revise(Design { ..street, layout: drawn(["D__h___", "s......"], fuel: 4) })
  expect forged.level() is none

  pass = won_river().pass else panic("it has passed")
  longer = Pass { ..pass, solution: read_plan("GE RP . .") }
  expect OwnTown { design: river, pass: longer }.level() is none
}

fn won(layout: Layout) -> OwnTown { Bench(layout).town }

fn resized(town: OwnTown, columns: Columns, rows: Rows) -> OwnTown {
  var changed = copy town
  changed.revise(Design { ..town.design, layout: town.design.layout.resized(columns, rows) })
  changed
}

test "added meadow keeps a town's par, plan and stamp, and cutting it off again doesn't" {
  (columns, rows) = each((8, 2), (7, 3))
  grown = resized(won_river(), columns, rows)
  expect grown.level()?.town == river.layout.resized(columns, rows).town()
  expect grown.standing() == :passed(1) and grown.stamp() == :perfect
  expect grown.pass?.earnings.plan == read_plan(". GE . .")

  cut = resized(grown, 7, 2)
  var town = copy cut
  town.restore(grown, :undo)
  expect cut == OwnTown { design: river, remembered: grown.memory() } and town == grown
  town.restore(cut, :redo)
  expect town == cut
}

test "added meadow makes a draft if it changes par, leaves no way to win or is a loose piece" {
  before =
    won(each(Start.flap.layout, drawn(["D~.", "..."], back: ["..h"]), drawn(["D~~h#", "....#"])))
  var town = resized(before, before.design.layout.columns + 1, 2)
  expect town.pass is none and town.standing() == :draft(:par)
  town.restore(before, :undo)
  expect town == before
}

test "undoing added meadow keeps what was earned since, whether or not the town had passed" {
  var before = OwnTown { design: river }
  if each(true, false) { before.approve(river.layout, read_plan("GE . . .")) }
  var town = resized(before, 8, 2)
  unwon = copy town
  check(edit town)
  win(edit town)
  plan = copy town.pass?.earnings.plan
  town.restore(before, :undo)
  expect town.design == river and town.stamp() == :perfect
  town.restore(unwon, :redo)
  expect town.design == unwon.design and town.stamp() == :perfect
  expect town.pass?.earnings.plan == plan and plan != unwon.pass?.earnings.plan
}

test "undoing added meadow brings back the par and the stamp of a sheet whose par was different" {
  before = won(Start.flap.layout)
  var town = resized(before, 5, 2)
  check(edit town)
  win(edit town)
  expect town.standing() == :passed(2) and town.spoiled is none
  town.restore(before, :undo)
  expect town == before
}

test "a higher par waits for a search, and meanwhile the town is played only as it was" {
  before = won(thirsty.layout)
  var town = resized(before, 8, 2)
  expect town.standing() == :in_doubt(2) and town.stamp() == :perfect
  expect town.level()?.town == thirsty.layout.town() and town.puzzle() == before.puzzle()

  // A late Check, or an answer about another size or par, changes nothing.
  (waiting, wider) = (copy town, copy town.design.layout)
  town.approve(wider, read_plan("GE . ."))
  town.settle(wider.resized(9, 2), 2, none)
  town.settle(wider, 3, none)
  expect town == waiting

  town.revise(Design { name: "", layout: wider.painted(Face { home: Cell { x: 7, y: 0 } }, :mill) })
  town.settle(wider, 2, solve(wider.town(), 3))
  expect town.level()?.town == town.design.layout.town() and town.level()?.name == "Hill"
  expect town.standing() == :passed(2)
  expect town.stamp() == :perfect and town.pass?.earnings.plan == before.pass?.earnings.plan
}

test "a par that's in doubt is dropped if the saved town's streets have been changed" {
  var town = resized(won(thirsty.layout), 8, 2)
  town.design.layout = drawn(["D__h___.", "........"])
  expect town.standing() == :draft(none)
}

test "whatever is done to a town, and however late a check ends, any par that it has is true" (
  start: Start,
  first_win: Choice,
  steps: Steps,
) {
  set_time_limit(120s)
  var bench = Bench(start.layout, first_win)
  for step in steps {
    before = copy bench.town
    bench.follow(step)
    town = bench.town
    if town.level() is some(level) { expect has_true_par(level) }
    if town.standing() is :passed(_) { expect town.level()?.town == town.design.layout.town() }

    // Once any search has ended, added meadow has cost the town nothing unless it's another puzzle.
    if step is :widen | :deepen and before.level() is some(level) {
      var settled = copy town
      answer(edit settled, town)
      (plan, grown) = (before.pass?.earnings.plan else [], town.design.layout.town())
      is_plan_good = plan.is_empty()
        or (moves_to_win(grown, plan) is some(now)
          and moves_to_win(level.town, plan) is some(then)
          and now <= then)
      expect (settled.standing() is :passed(_))
        == (has_true_par(Level { ..level, town: grown }) and is_plan_good)
      if settled.standing() is :passed(_) {
        expect settled.stamp() == before.stamp()
          and settled.pass?.earnings.plan == before.pass?.earnings.plan
      }
    }
  }
}

fn has_true_par(level: Level) -> Bool {
  can_be_solved(level, level.par()) and not can_be_solved(level, level.par() - 1)
}
