// The town that's being drawn. Each edit is saved at once.
import extra/undo
import ../rules/design { Design }
import ../rules/layout { Layout }
import ../rules/own_town { OwnTown }
import ../rules/paper { Face }
import ../rules/town { Tile }
import ./my_towns
import ./screen

pub var town_id = ""
pub live own_town = my_towns.shelf.towns.get(@town_id)

// A brush of none makes holes.
pub var brush: Tile? = :low_street

// Why the last thing that was asked for didn't happen.
pub var complaint: Text? = none

var history = undo.History<OwnTown>.new(max_steps: Size.largest())

// The town as it was before the stroke that's under way, all of which is one step for Undo.
var step_start: OwnTown? = none
live is_mid_step = @step_start is some(before) and before.design != @own_town?.design

pub live can_undo = @is_mid_step or @history.can_undo()
pub live can_redo = not @is_mid_step and @history.can_redo()

pub fn open(id: Str) {
  @town_id = id
  @history.clear()
  @step_start = none
  @complaint = none
  screen.show(:editor)
}

pub fn choose_brush(brush: Tile?) { @brush = brush }

// What's changed from here until the next call is one step for Undo.
pub fn begin_step() {
  if @is_mid_step and @step_start is some(before) { @history.record(before) }
  @step_start = none
  @complaint = none
}

fn revise(design: Design) {
  town = @own_town else return
  if design == town.design { return }
  if @step_start is none { @step_start = town }
  my_towns.revise(@town_id, design)
}

pub fn paint(face: Face) {
  design = @own_town?.design else return
  layout = design.layout.painted(face, @brush) catch refusal {
    @complaint = refusal.reason
    return
  }

  revise(Design { ..design, layout })
}

pub fn undo_edit() {
  begin_step()
  var town = copy @own_town else return
  if @history.undo(edit town) { my_towns.restore(@town_id, town) }
}

pub fn redo_edit() {
  begin_step()
  var town = copy @own_town else return
  if @history.redo(edit town) { my_towns.restore(@town_id, town) }
}
