// The tool in hand, and its strokes on the draft's map. A stroke is a press or a drag, and is one
// step for Undo.
import ./drafting
import ./rules/design { Refusal, Tool }
import ./rules/grid { Place }

pub var tool = Tool.floor(2)

data Stroke { step_number: Int, reached: List<Place> = [], refusals: List<Refusal> = [] }

var latest: Stroke? = none

// It's none once the stroke's step has ended, as by Undo in the middle of a drag.
live stroke: Stroke? = if @latest?.step_number == drafting.step_number { @latest } else { none }

pub live refusals: List<Refusal> = @stroke?.refusals else []

pub fn pick(tool: Tool) { @tool = tool }

pub fn begin(place: Place) {
  drafting.begin_step()
  @latest = Stroke { step_number: drafting.step_number }
  extend(place)
}

// A stroke edits each square only the first time that it gets there.
pub fn extend(place: Place) {
  var longer = copy @stroke else return
  if longer.reached.has(place) { return }
  longer.reached.push(place)
  var edited = copy drafting.draft
  if edited.design.apply(@tool, place) is some(flaw) {
    longer.refusals.push(Refusal { place, flaw })
  }

  @latest = longer
  drafting.save(edited)
}
