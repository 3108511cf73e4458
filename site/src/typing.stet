// Typing in the draft's fields. A spell of typing in one field is one step for Undo.
import ./drafting
import ./rules/draft { Draft }
import ./rules/field { Field }

data Spell {
  step_number: Int,
  field: Field,
  // Each key starts again from the draft as it was at first, so 64 doesn't leave a goal of 6.
  start: Draft,
  // It may be untrimmed, or not fit for the draft at all.
  text: Text,
  is_refused: Bool,
  is_stopped: Bool = false,
}

var latest: Spell? = none

// It outlasts Enter, so that its refusal goes on showing, but not the end of its step.
live spell: Spell? = if @latest?.step_number == drafting.step_number { @latest } else { none }

pub live refused_field: Field? = if @spell is some(spell) and spell.is_refused {
  spell.field
} else {
  none
}

fn spell_under_way(field: Field) -> Spell? {
  if @spell is some(spell) and spell.field == field and not spell.is_stopped { spell } else { none }
}

pub fn text_in(field: Field) -> Text {
  spell_under_way(field)?.text else field.text_for(drafting.draft)
}

pub fn is_invalid(field: Field) -> Bool { spell_under_way(field)?.is_refused else false }

// A key that replaces all of the field's text begins a new spell.
pub fn type_in(field: Field, text: Str, replaces_all: Bool) {
  continued = if replaces_all { none } else { spell_under_way(field) }
  if continued is none { drafting.begin_step() }
  start = continued?.start else drafting.draft
  edited = field.read_into(start, text)
  @latest = Spell {
    step_number: drafting.step_number,
    field,
    start,
    text,
    is_refused: edited is none,
  }

  drafting.save(edited else start)
}

pub fn stop() {
  if edit @latest is some(spell) { spell.is_stopped = true }
}
