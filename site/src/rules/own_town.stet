// A town from the workshop. It's a draft until it passes a check, and again if its puzzle changes.
import crc
import ./design { Design }
import ./earnings { Earnings, Memory, does_as_well }
import ./layout { Layout }
import ./levels { Level }
import ./notation { write_plan }
import ./paper { Move }
import ./plan { count_moves }
import ./score { Stamp, moves_to_win, stamp_for }
import ./search { confirm, max_par, needs }
import ./town { Town }

part own_town_specs, own_town_undo, saved_town

const brief =
  "A town from the workshop. It has been checked, so there's a way to reach every customer."

const resized_brief =
  "This town has been resized in the workshop. The new sheet will show once its par is checked."

// What a town has only once it has passed. The solution is as short as any. After a change of size
// it's still the solution of the `former` layout, until a search has found whether par is the same.
pub data Pass {
  solution: List<Move?>,
  seal: u32,
  earnings: Earnings = Earnings {},
  former: Layout? = none,
}

// What failed at a new size, and so made it another puzzle. The plan is tried only if par holds.
pub type Spoiled = par | plan

// A draft has `remembered` what it had when it was last a puzzle, and shows none of it. It's
// `spoiled` if a new size is what made it one, until its next edit.
pub data OwnTown {
  design: Design,
  pass: Pass? = none,
  spoiled: Spoiled? = none,
  remembered: Memory? = none,
}

// A town that has passed is played as it's drawn. If it then changes size, its par is in doubt
// until a search confirms it or makes the town a draft.
pub type Standing = passed(par: Int) | in_doubt(par: Int) | draft(Spoiled?)

// What stays the same however a town is decorated. At another size, a plan has to win as well.
pub data Puzzle { skeleton: Layout, par: Int }

// A search is too slow to repeat at each visit. So a saved solution is tied to the layout that it
// was found for, and counts for nothing if either has been changed behind the page's back.
fn seal_for(layout: Layout, solution: [Move?]) -> u32 {
  size = "{layout.columns} {layout.rows} {layout.fuel} "
  crc.crc32(0, concat([size, layout.symbols(:front), layout.symbols(:back), write_plan(solution)]))
}

// The town as it's played, or none if it's a draft. While par is in doubt, that's the former sheet.
pub fn OwnTown.level(self) -> Level? {
  claim if result is some(level) {
    @pass?.solution == level.solution
      and level.solution.size == @design.layout.fuel
      and 1 <= level.par() <= max_par
      and moves_to_win(level.town, level.solution) == level.par()
  }

  pass = try @pass
  layout = pass.former else @design.layout
  if pass.seal != seal_for(layout, pass.solution)
      or pass.solution.size != @design.layout.fuel
      or layout.skeleton() != @design.layout.skeleton() {
    return none
  }

  level = Level {
    name: @design.name,
    brief: if pass.former is none { brief } else { resized_brief },
    town: layout.town(),
    solution: pass.solution,
  }

  played = try moves_to_win(level.town, level.solution)
  if played == level.par() and 1 <= played <= max_par { level } else { none }
}

pub fn OwnTown.standing(self) -> Standing {
  claim match result {
    :passed(par) => @level()?.par() == par and @pass?.former is none
    :in_doubt(par) => @level()?.par() == par and @pass?.former is not none
    :draft(_) => @level() is none
  }

  par = @level()?.par() else return :draft(@spoiled)
  if @pass?.former is none { :passed(par) } else { :in_doubt(par) }
}

pub fn OwnTown.is_draft(self) -> Bool { @standing() is :draft(_) }

pub fn OwnTown.puzzle(self) -> Puzzle? {
  Puzzle { skeleton: @design.layout.skeleton(), par: (try @level()).par() }
}

pub fn OwnTown.stamp(self) -> Stamp {
  level = @level() else return :unsolved
  stamp_for(@pass?.earnings.fewest_moves, level.par())
}

// What the town would remember if it became a draft now, or none if it is one.
fn OwnTown.memory(self) -> Memory? {
  claim (result is none) == @is_draft()
  claim if result is some(memory) and @level() is some(level) {
    identical(memory.sheet.town(), level.town)
      and memory.sheet.skeleton() == @design.layout.skeleton()
      and memory.par == level.par()
      and memory.earnings == @pass?.earnings
  }

  (level, pass) = (try @level(), try @pass)
  sheet = pass.former else @design.layout
  Memory { sheet, par: level.par(), earnings: pass.earnings }
}

fn OwnTown.last_memory(self) -> Memory? {
  if @is_draft() { @remembered } else { @memory() }
}

// A check's result is dropped if the town has been redrawn since, or has passed in another tab.
pub fn OwnTown.approve(edit self, checked: Layout, solution: List<Move?>) {
  claim @design == old @design
  claim if checked == @design.layout and old @is_draft() {
    @pass is some(pass)
      and pass.solution == solution
      and @remembered is none
      and if old @remembered is some(last)
          and is_same_puzzle(last, checked, count_moves(solution)) {
            pass.earnings == last.earnings
          } else {
            pass.earnings == Earnings { plan: [], fewest_moves: none }
          }
  } else {
    self == old self
  }

  if checked != @design.layout or not @is_draft() { return }
  var pass = Pass { solution, seal: seal_for(checked, solution) }
  par = count_moves(solution)
  if @remembered is some(last) and last.fits(checked, par) { pass.earnings = last.earnings }

  self = OwnTown { design: @design, pass }
}

// Takes in what a search for the same par has found. That's dropped if the town has been redrawn or
// resized since, or another tab has got there first.
pub fn OwnTown.settle(edit self, searched: Layout, par: Int, found: List<Move?>?) {
  claim @design == old @design
  claim if old @standing() != :in_doubt(par) or searched.bare() != @design.layout.bare() {
    self == old self
  } else if found is none or stops_winning(old self, @design.layout) {
    @pass is none
  } else {
    @pass?.earnings == old @pass?.earnings and @pass?.solution == found and is_sealed(self)
  }

  claim has_lost_nothing(self, old self)

  // Nobody is left with gold for a plan that has stopped winning.
  claim if old @level() is some(level) and self != old self and @pass is some(pass) {
    still_wins(pass.earnings.plan, level.town, @design.layout.town())
  }

  if @standing() != :in_doubt(par) or searched.bare() != @design.layout.bare() { return }
  memory = @memory() else panic("a town whose par is in doubt has passed")
  if found is some(solution) and memory.fits(@design.layout, par) and edit @pass is some(pass) {
    pass.solution = solution
    pass.seal = seal_for(@design.layout, solution)
    pass.former = none
  } else {
    @pass = none
    @remembered = memory
    @spoiled = if found is none { :par } else { :plan }
  }
}

// A town that has passed keeps its name in place of a blank one.
fn OwnTown.decorate(edit self, design: Design) {
  claim @design.layout == design.layout
  claim @design.name == if design.name.is_blank() { old @design.name } else { design.name }
  claim if not old @is_draft() and design.layout.skeleton() == old @design.layout.skeleton() {
    has_lost_nothing(self, old self)
  }

  pass = copy @pass else panic("a draft has nothing to keep")
  (known, layout) = (copy (pass.former else @design.layout), design.layout)
  if not design.name.is_blank() { @design.name = design.name }
  @design.layout = layout
  if layout.bare() == known.bare() {
    @pass = Pass { ..pass, seal: seal_for(layout, pass.solution), former: none }
    return
  }

  // More paper folds differently, so par has to be found again. Only the quick answers come here.
  @pass = Pass { ..pass, former: known }
  par = count_moves(pass.solution)
  if not layout.is_one_piece() {
    @settle(layout, par, none)
  } else if par == 1 {
    @settle(layout, par, confirm(layout.town(), pass.solution))
  }
}

pub fn OwnTown.revise(edit self, design: Design) {
  spec is_decorating = not old @is_draft() and design.layout.decorates(old @design.layout)
  claim @design.layout == design.layout
  claim @design.name
    == if design.name.is_blank() and is_decorating { old @design.name } else { design.name }
  claim if old @standing() is :passed(_) and design.layout.bare() == old @design.layout.bare() {
    is_passed_like(self, old self)
  }

  // Added paper costs the plan and the stamp only if it makes another puzzle.
  claim if is_decorating and old @level() is some(level) {
    @pass?.earnings == old @pass?.earnings
      or stops_winning(old self, design.layout)
      or not design.layout.is_one_piece()
      or needs(design.layout.town(), design.layout.fuel, level.par() + 1)
      or not needs(design.layout.town(), design.layout.fuel, level.par())
  }

  // Neither a par nor a winning plan is taken on trust for a sheet of another size.
  claim if old @standing() is :passed(_)
      and old @level() is some(level)
      and design.layout.bare() != old @design.layout.bare()
      and @pass is some(pass)
      and pass.former is none {
    needs(design.layout.town(), design.layout.fuel, level.par())
      and count_moves(pass.solution) == level.par()
      and still_wins(pass.earnings.plan, level.town, design.layout.town())
  }

  claim has_lost_nothing(self, old self)
  claim if not is_decorating {
    @pass == if design.layout == old @design.layout { old @pass } else { none }
  }

  if not @is_draft() and design.layout.decorates(@design.layout) {
    @decorate(design)
  } else {
    if @memory() is some(memory) { @remembered = memory }
    if design.layout != @design.layout { @pass = none }
    @design = design
    @spoiled = none
  }
}

// A tab may still be playing a puzzle or a size that another has just changed. So it names the
// puzzle that it means, and how many moves its plan takes to win there, if it does.
fn OwnTown.accepts(self, played: Puzzle, slots: [Move?], moves: Int?) -> Bool {
  played == @puzzle() and @level() is some(level) and does_as_well(slots, moves, level.town)
}

pub fn OwnTown.record_plan(edit self, played: Puzzle, slots: List<Move?>, moves: Int?) {
  claim @design == old @design and @pass?.solution == old @pass?.solution
  claim played == old @puzzle() or self == old self
  claim if moves is some(most) { is_won_by(old self, slots, most) or self == old self }

  if @accepts(played, slots, moves) and edit @pass is some(pass) { pass.earnings.plan = slots }
}

pub fn OwnTown.record_win(edit self, played: Puzzle, slots: List<Move?>, moves: Int) {
  claim @design == old @design and @pass?.solution == old @pass?.solution
  claim (played == old @puzzle() and is_won_by(old self, slots, moves)) or self == old self

  if @accepts(played, slots, moves) and edit @pass is some(pass) { pass.earnings.note_win(moves) }
}
