// The state of drawing: the one draft, the tool in hand, and the steps that can be undone.
import storage
import extra/undo
import ./rules/design { Refusal, Tool }
import ./rules/draft { Draft }
import ./rules/field { Field }
import ./rules/grid { Place }

live saved = storage.slot("breakers-draft", Draft(), on.outside_change: forget_steps())

pub live draft = @saved.value

pub var tool = Tool.floor(2)

// The squares that the latest press or drag has reached, and those of them that were refused.
var stroke = List<Place>()
pub var refusals = List<Refusal>()

// What's being typed, which may be untrimmed, or not fit for the draft at all.
data Typing { field: Field, text: Text }

var typing: Typing? = none
pub var refused_field: Field? = none

var history = undo.History<Draft>.new(max_steps: Size.largest())

// The draft as it was before the latest step. A step can take many edits, as a drag does, so it
// joins the history only when the next one begins.
var step_start: Draft? = none

live has_open_step = @step_start is some(start) and start != @draft

pub live can_undo = @has_open_step or @history.can_undo()
pub live can_redo = not @has_open_step and @history.can_redo()

fn save(draft: Draft) {
  if draft != @draft { @saved.set(draft) }
}

fn end_step() {
  if @has_open_step and @step_start is some(start) { @history.record(start) }
  @step_start = none
  @stroke = []
  @refusals = []
  @typing = none
  @refused_field = none
}

fn begin_step() {
  end_step()
  @step_start = @draft
}

// Otherwise Undo would erase another tab's work.
fn forget_steps() {
  end_step()
  @history.clear()
}

pub fn take_back() {
  end_step()
  var earlier = copy @draft
  if @history.undo(edit earlier) { save(earlier) }
}

pub fn redo() {
  end_step()
  var later = copy @draft
  if @history.redo(edit later) { save(later) }
}

pub fn pick(tool: Tool) { @tool = tool }

pub fn begin_stroke(place: Place) {
  begin_step()
  use_tool(place)
}

// It does nothing if the stroke's step has ended, as by Undo in the middle of a drag.
pub fn extend_stroke(place: Place) {
  if not @stroke.is_empty() and not @stroke.has(place) { use_tool(place) }
}

fn use_tool(place: Place) {
  @stroke.push(place)
  var edited = copy @draft
  if edited.design.apply(@tool, place) is some(flaw) { @refusals.push(Refusal { place, flaw }) }
  save(edited)
}

pub fn replace_with(draft: Draft) {
  begin_step()
  save(draft)
}

pub fn text_in(field: Field) -> Text {
  if @typing is some(typing) and typing.field == field { return typing.text }
  field.text_for(@draft)
}

// Each key starts again from the draft as it was when the spell of typing began, so 64 doesn't
// leave a goal of 6. A key that replaces all of the field's text begins a new spell.
pub fn type_in(field: Field, text: Str, replaces_all: Bool) {
  if replaces_all or @typing?.field != field { begin_step() }
  @typing = Typing { field, text }
  start = @step_start else panic("typing ends with its step")
  edited = field.read_into(start, text)
  @refused_field = if edited is none { field } else { none }
  save(edited else start)
}

pub fn is_refusing(field: Field) -> Bool { @typing is not none and @refused_field == field }

pub fn stop_typing() { @typing = none }
