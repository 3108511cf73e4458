// The one draft, which the browser saves, and the steps that Undo takes back. strokes.stet and
// typing.stet make the edits.
import storage
import extra/undo
import ./rules/draft { Draft }

live saved = storage.slot("breakers-draft", Draft(), on.outside_change: forget_steps())

pub live draft = @saved.value

var history = undo.History<Draft>.new(max_steps: Size.largest())

// The draft as it was before the latest step. A step can take many edits, as a drag does, so it
// joins the history only when the next one begins.
var step_start: Draft? = none

// It goes up whenever a step ends. So a stroke or a spell of typing that notes it can tell when
// another step, Undo, Redo or another tab has cut in.
pub var step_number = 0

live has_open_step = @step_start is some(start) and start != @draft

pub live can_undo = @has_open_step or @history.can_undo()
pub live can_redo = not @has_open_step and @history.can_redo()

// Whatever is saved between this and the step's end is one step for Undo.
pub fn begin_step() {
  end_step()
  @step_start = @draft
}

pub fn save(draft: Draft) {
  if draft != @draft { @saved.set(draft) }
}

fn end_step() {
  if @has_open_step and @step_start is some(start) { @history.record(start) }
  @step_start = none
  @step_number += 1
}

// Otherwise Undo would erase another tab's work.
fn forget_steps() {
  end_step()
  @history.clear()
}

pub fn replace_with(draft: Draft) {
  begin_step()
  save(draft)
}

pub fn take_back() {
  end_step()
  var earlier = copy @draft
  if @history.undo(edit earlier) { save(earlier) }
}

pub fn redo() {
  end_step()
  var later = copy @draft
  if @history.redo(edit later) { save(later) }
}
