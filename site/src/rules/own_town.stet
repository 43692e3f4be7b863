// A town from the workshop. It's a draft until it passes a check, and again if its puzzle changes.
import crc
import json { Json }
import ./design { Design }
import ./journey { drive }
import ./layout { Layout }
import ./levels { Level }
import ./notation { write_plan }
import ./paper { Move }
import ./score { Stamp, moves_played, stamp_for }
import ./search { max_par }

const brief =
  "A town from the workshop. It has been checked, so there's a way to reach every customer."

// What a town has only once it has passed. The solution is as short as any.
pub data Pass {
  solution: List<Move?>,
  seal: u32,
  plan: List<Move?> = [],
  fewest_moves: Int? = none,
}

pub Pass is Json

pub data OwnTown { design: Design, pass: Pass? = none }
pub OwnTown is Json

// A search is too slow to repeat at each visit. So a saved solution is tied to the layout that it
// was found for, and counts for nothing if either has been changed behind the page's back.
fn seal_for(layout: Layout, solution: [Move?]) -> u32 {
  size = "{layout.columns} {layout.rows} {layout.fuel} "
  crc.crc32(0, concat([size, layout.symbols(:front), layout.symbols(:back), write_plan(solution)]))
}

// The town as it's played, or none if it's a draft.
pub fn OwnTown.level(self) -> Level? {
  claim if result is some(level) {
    @pass?.solution == level.solution
      and level.solution.size == @design.layout.fuel
      and 1 <= level.par() <= max_par
      and moves_played(drive(level.town, level.solution), level.solution) == level.par()
  }

  (pass, layout) = (try @pass, @design.layout)
  if pass.seal != seal_for(layout, pass.solution) or pass.solution.size != layout.fuel {
    return none
  }

  level = Level { name: @design.name, brief, town: layout.town(), solution: pass.solution }
  played = try moves_played(drive(level.town, level.solution), level.solution)
  if played == level.par() and 1 <= played <= max_par { level } else { none }
}

pub fn OwnTown.has_passed(self) -> Bool { @level() is not none }

pub fn OwnTown.stamp(self) -> Stamp {
  level = @level() else return :unsolved
  stamp_for(@pass?.fewest_moves, level.par())
}

// A check's result is dropped if the town has been redrawn since, or has passed in another tab.
pub fn OwnTown.approve(edit self, checked: Layout, solution: List<Move?>) {
  claim @design == old @design
  claim if checked == @design.layout and not old @has_passed() {
    @pass is some(pass)
      and pass.solution == solution
      and pass.plan == []
      and pass.fewest_moves is none
  } else {
    @pass == old @pass
  }

  if checked != @design.layout or @has_passed() { return }
  @pass = Pass { solution, seal: seal_for(checked, solution) }
}

spec fn has_earnings_of(town: OwnTown, earlier: OwnTown) -> Bool {
  town.pass?.solution == earlier.pass?.solution
    and town.pass?.plan == earlier.pass?.plan
    and town.pass?.fewest_moves == earlier.pass?.fewest_moves
}

// A town that has passed keeps its name in place of a blank one.
fn OwnTown.decorate(edit self, design: Design) {
  if not design.name.is_blank() { @design.name = design.name }
  @design.layout = design.layout
  if edit @pass is some(pass) { pass.seal = seal_for(design.layout, pass.solution) }
}

pub fn OwnTown.revise(edit self, design: Design) {
  spec is_for_looks = old @has_passed() and design.layout.bare() == old @design.layout.bare()
  claim @design.layout == design.layout
  claim if is_for_looks {
    has_earnings_of(self, old self)
  } else {
    @pass == if design.layout == old @design.layout { old @pass } else { none }
  }

  claim @design.name
    == if design.name.is_blank() and is_for_looks { old @design.name } else { design.name }

  if @has_passed() and design.layout.bare() == @design.layout.bare() {
    @decorate(design)
  } else if design.layout == @design.layout {
    @design = design
  } else {
    self = OwnTown { design }
  }
}

// Undo and Redo bring back a puzzle with whatever it had earned. If they change only the name or
// the looks, the town keeps what it has earned since.
pub fn OwnTown.restore(edit self, earlier: OwnTown) {
  claim @design.layout == earlier.design.layout
  claim if earlier.design.layout.bare() == old @design.layout.bare() and old @pass is not none {
    if old @has_passed() { has_earnings_of(self, old self) }
  } else {
    self == earlier
  }

  if earlier.design.layout.bare() == @design.layout.bare() and @pass is not none {
    @revise(earlier.design)
  } else {
    self = earlier
  }
}

// A tab may still be playing a puzzle that another has just changed, so this names the one it
// means.
pub fn OwnTown.record_plan(edit self, played: Layout, slots: List<Move?>) {
  claim @design == old @design and @pass?.solution == old @pass?.solution
  claim played == @design.layout.bare() or self == old self

  if played == @design.layout.bare() and edit @pass is some(pass) { pass.plan = slots }
}

pub fn OwnTown.record_win(edit self, played: Layout, moves: Int) {
  claim @design == old @design and @pass?.solution == old @pass?.solution
  claim played == @design.layout.bare() or self == old self

  if played == @design.layout.bare() and edit @pass is some(pass) {
    pass.fewest_moves = min(moves, pass.fewest_moves else moves)
  }
}
