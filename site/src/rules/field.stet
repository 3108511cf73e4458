// The parts of a draft that are typed, and how each is written and read.
import ./design { Goal }
import ./draft { Draft, Par, name_from }

pub type Field = name | goal | par

pub fn Field.text_for(self, draft: Draft) -> Text {
  match self {
    :name => draft.name
    :goal => "{draft.design.goal}"
    :par => draft.par.map(par => "{par}") else ""
  }
}

// The draft with this text in the field. It's none if the text is refused.
pub fn Field.read_into(self, take draft: Draft, text: Str) -> Draft? {
  match self {
    :name => draft.name = try name_from(text)
    :goal => draft.design.goal = try Goal.of(try text.trim().to_int())
    :par => draft.par = if text.is_blank() { none } else { try Par.of(try text.trim().to_int()) }
  }

  draft
}
