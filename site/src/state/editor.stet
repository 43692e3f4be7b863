// The town that's being drawn. Each edit is saved at once.
import extra/undo
import widgets/toasts
import ../rules/design { Design, Name, long_name_reason }
import ../rules/layout { Columns, Fuel, Rows }
import ../rules/own_town { Direction, OwnTown }
import ../rules/paper { Face }
import ../rules/search { Headway }
import ../rules/town { Tile }
import ./checking { verdict_on }
import ./my_towns
import ./screen

pub var town_id = ""
pub live own_town = my_towns.shelf.towns.get(@town_id)

// A brush of none makes holes.
pub var brush: Tile? = :low_street

// Why the last thing that was asked for didn't happen.
pub var complaint: Text? = none

var history = undo.History<OwnTown>.new(max_steps: Size.largest())

// The town as it was before the stroke or the typing that's under way, all of which is one step for
// Undo.
var step_start: OwnTown? = none
live is_mid_step = @step_start is some(before) and before.design != @own_town?.design

pub live can_undo = @is_mid_step or @history.can_undo()
pub live can_redo = not @is_mid_step and @history.can_redo()

// What's in the name's field while it's being typed in, which may have been refused.
pub var typed_name: Text? = none

// The design as this tab last left it.
var known: Design? = none

pub fn open(id: Str) {
  @town_id = id
  start_afresh()
  screen.show(:editor)
}

fn start_afresh() {
  @step_start = none
  begin_step()
  @history.clear()
  @known = @own_town?.design
}

// Another tab may redraw or delete this town. Undo would then erase that tab's work.
task follow_other_tabs {
  run while screen.current == :editor
  restart on @own_town?.design

  if @own_town is none {
    toasts.show("The town that you were drawing was deleted in another tab.")
    screen.show(:my_towns)
  } else if @own_town?.design != @known {
    start_afresh()
  }
}

pub fn choose_brush(brush: Tile?) { @brush = brush }

// What's changed from here until the next call is one step for Undo.
fn begin_step() {
  if @is_mid_step and @step_start is some(before) { @history.record(before) }
  @step_start = none
  @typed_name = none
  @complaint = none
}

fn revise(design: Design) {
  town = @own_town else return
  if design == town.design { return }
  if @step_start is none { @step_start = town }
  my_towns.revise(@town_id, design)
  @known = @own_town?.design
}

pub fn paint(face: Face) {
  design = @own_town?.design else return

  // Undo, or another tab, can shrink the sheet in the middle of a stroke.
  if not design.layout.has(face.home) { return }
  layout = design.layout.painted(face, @brush) catch refusal {
    @complaint = refusal.reason
    return
  }

  revise(Design { ..design, layout })
}

// Paints a square as the start of a new step, which a stroke may go on to add to.
pub fn dab(face: Face) {
  begin_step()
  paint(face)
}

pub fn resize(columns: Columns, rows: Rows) {
  begin_step()
  design = @own_town?.design else return
  layout = design.layout.resized(columns, rows) catch refusal {
    @complaint = refusal.reason
    return
  }

  revise(Design { ..design, layout })
}

pub fn set_fuel(fuel: Fuel) {
  begin_step()
  design = @own_town?.design else return
  revise(Design { ..design, layout: design.layout.with_fuel(fuel) })
}

// The name is saved at each key. So if a blank one is refused, the town goes back to the name that
// it had before the typing began.
pub fn type_name(text: Str) {
  if @typed_name is none { begin_step() }
  town = @own_town else return
  name = Name.of(text) else {
    @complaint = long_name_reason
    return
  }

  @typed_name = name
  @complaint = none
  if name.is_blank() and not town.is_draft() {
    former = (@step_start else town).design.name
    @complaint = "A town that has passed can't have a blank name. It's still “{former}”."
    revise(Design { ..town.design, name: former })
  } else {
    revise(Design { ..town.design, name })
  }
}

pub fn finish_typing() { @typed_name = none }

fn restore(other: OwnTown, direction: Direction) {
  my_towns.restore(@town_id, other, direction)
  @known = @own_town?.design
  if @known != other.design {
    @complaint = "A town that has passed can't have a blank name, so it keeps this one."
  }
}

pub fn undo_edit() {
  begin_step()
  var town = copy @own_town else return
  if @history.undo(edit town) { restore(town, :undo) }
}

pub fn redo_edit() {
  begin_step()
  var town = copy @own_town else return
  if @history.redo(edit town) { restore(town, :redo) }
}

pub var headway = Headway {}

pub action check() {
  restart if running

  begin_step()
  (id, design) = (@town_id, @own_town?.design else return)
  match await verdict_on(design, report => @headway = report) {
    :passed(solution) => {
      @complaint = none
      my_towns.approve(id, design.layout, solution)
    }
    :refused(reason) => @complaint = reason
  }
}

pub fn stop_check() {
  check.stop()
  @complaint = "The check was stopped, so the town is still a draft."
}

// A check is abandoned at any edit, from any tab, or once the drawing is left.
task abandon_check {
  restart on @own_town, screen.current

  check.stop()
}
