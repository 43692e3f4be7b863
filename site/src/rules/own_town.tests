import extra/undo
import ./fold { Cell }
import ./layout { Fuel, drawn }
import ./levels { can_be_solved }
import ./notation { read_plan }
import ./paper { Face }
import ./search { solve }
import ./town { Tile }

pub const river = Design { name: "River", layout: drawn(["D__h~~h", "......."], fuel: 4) }
const thirsty = Design { ..river, layout: river.layout.with_fuel(3) }

pub fn won_river() -> OwnTown {
  var town = OwnTown { design: river }
  town.approve(river.layout, read_plan("GE . . ."))
  town.record_plan(river.layout.bare(), read_plan(". GE . ."))
  town.record_win(river.layout.bare(), 1)
  town
}

test "a stamp goes by the best run" {
  var town = OwnTown { design: river }
  town.approve(river.layout, read_plan("GE . . ."))
  expect town.level()?.par() == 1 and town.stamp() == :unsolved
  for (moves, stamp) in [(2, Stamp.solved), (1, :perfect), (3, :perfect)] {
    town.record_win(river.layout.bare(), moves)
    expect town.stamp() == stamp
  }
}

test "a new layout makes a draft, and going back brings back the par, the plan and the stamp" {
  var town = won_river()
  town.revise(thirsty)
  expect town == OwnTown { design: thirsty } and town.stamp() == :unsolved
  town.restore(won_river())
  expect town == won_river() and town.stamp() == :perfect
}

test "a new name keeps what was earned, and so does undoing one" {
  var town = won_river()
  town.revise(Design { ..river, name: "Brook" })
  expect town.level()?.name == "Brook" and town.pass == won_river().pass
  town.restore(OwnTown { design: river })
  expect town == won_river()
}

test "only scenery that's painted over scenery keeps a town passed" {
  start = Design { ..river, layout: drawn(["D__h~~h", "t.....#"], back: ["^s"], fuel: 4) }
  scenery = [Tile.meadow, :water, :woods, :cottages, :field, :mill, :chapel, :sheep]
  var won = OwnTown { design: start }
  won.approve(start.layout, read_plan("GE . . ."))
  won.record_plan(start.layout.bare(), read_plan(". GE . ."))
  won.record_win(start.layout.bare(), 1)
  for face in start.layout.faces() {
    for brush in Tile.all.map(tile => some(tile)) + [none] {
      layout = start.layout.painted(face, brush) catch _ { continue }
      under = start.layout.tile_at(face)
      var town = copy won
      town.revise(Design { ..start, layout })
      if brush == under or [brush, under].all(tile => scenery.any(kind => tile == kind)) {
        expect town.level()?.town == layout.town() and town.level()?.par() == 1
        expect town.stamp() == :perfect and town.pass?.plan == read_plan(". GE . .")
      } else {
        expect town.pass is none
      }
    }
  }
}

test "only a draft can have a blank name" {
  nameless = Design { ..river, name: " " }
  var town = won_river(), draft = OwnTown { design: river }
  town.revise(nameless)
  town.restore(OwnTown { design: nameless })
  draft.revise(nameless)
  expect town == won_river() and draft.design == nameless
}

test "a check, a plan or a win for some other layout is dropped" {
  var draft = OwnTown { design: thirsty }, town = won_river()
  draft.approve(river.layout, read_plan("GE . . ."))
  town.record_plan(thirsty.layout.bare(), [])
  town.record_win(thirsty.layout.bare(), 0)
  town.approve(river.layout, read_plan(". GE . ."))
  expect draft.pass is none and town == won_river()
}

test "a saved town isn't played at a par that was found for something else" {
  // The old solution still wins on this street, but the true par is 0.
  street = Design { ..river, layout: drawn(["D__h___", "......."], fuel: 4) }
  var forged = OwnTown { ..won_river(), design: street }
  expect forged.level() is none

  // Decorating it doesn't make its par good.
  forged.revise(Design { ..street, layout: drawn(["D__h___", "s......"], fuel: 4) })
  expect forged.level() is none

  pass = won_river().pass else panic("it has passed")
  longer = Pass { ..pass, solution: read_plan("GE RP . .") }
  expect OwnTown { design: river, pass: longer }.level() is none
}

type Column = Int where 1 <= it <= 6

type Step =
  | pave(Column)
  | flood(Column)
  | fuel(Fuel)
  | rename
  | start_check
  | finish_check
  | undo
  | redo

type Steps = List<Step> where it.size <= 20

test "whatever is done to a town, and however late a check ends, any par that it has is true" (
  steps: Steps,
) {
  var town = won_river(), history = undo.History<OwnTown>.new(), being_checked = river.layout
  for step in steps {
    var design = copy town.design, other = copy town
    match step {
      :pave(x) =>
        design.layout = design.layout.painted(Face { home: Cell { x, y: 0 } }, :low_street)
      :flood(x) => design.layout = design.layout.painted(Face { home: Cell { x, y: 0 } }, :water)
      :fuel(beats) => design.layout = design.layout.with_fuel(beats)
      :rename => design.name = if design.name == "" { "River" } else { "" }
      :start_check => being_checked = design.layout
      :finish_check => if solve(being_checked.town(), being_checked.fuel) is some(solution) {
        town.approve(being_checked, solution)
      }
      :undo => if history.undo(edit other) { town.restore(other) }
      :redo => if history.redo(edit other) { town.restore(other) }
    }

    if step is :pave(_) | :flood(_) | :fuel(_) | :rename {
      history.change(edit town, it => it.revise(design))
    }

    if town.level() is some(level) {
      expect can_be_solved(level, level.par()) and not can_be_solved(level, level.par() - 1)
    }
  }
}
