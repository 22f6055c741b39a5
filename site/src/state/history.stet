// Edits to the open contest, and Undo and Redo.
import extra/undo
import ../rules/contest { Contest }
import ../rules/editing { Edit }
import ./handovers
import ./library

// A contest, and the edit that left it so. The one that the history began with has none.
data Version { show: Contest, made_by: Edit? }

var steps = undo.History<Version>.new()
var last_edit: Edit? = none

// Whether the next edit can be undone along with the last one, if it's in the same field.
var is_step_open = false

live present = Version { show: library.current, made_by: @last_edit }
pub live can_undo = @steps.can_undo()
pub live can_redo = @steps.can_redo()

// Otherwise Undo would overwrite a different contest, or erase another tab's work.
task forget_when_interrupted {
  restart on library.interruptions

  @steps.clear()
  @last_edit = none
}

pub fn revise(change: Edit) {
  var revised = copy library.current
  editing.apply(edit revised, change)
  if revised == library.current { return }

  is_same_step = @is_step_open and @last_edit is some(previous) and change.continues(previous)
  if not is_same_step { @steps.record(@present) }
  go_to(Version { show: revised, made_by: change }, change)
  @is_step_open = true
}

pub fn end_step() { @is_step_open = false }

pub fn undo_edit() {
  var earlier = copy @present
  if @steps.undo(edit earlier) { go_to(earlier, copy @last_edit) }
}

pub fn redo_edit() {
  var later = copy @present
  if @steps.redo(edit later) { go_to(later, later.made_by) }
}

// `crossed` is the edit that's being made, undone or redone.
fn go_to(version: Version, crossed: Edit?) {
  if crossed is some(change) { handovers.record(change) }
  end_step()
  @last_edit = version.made_by
  library.save(version.show)
}
