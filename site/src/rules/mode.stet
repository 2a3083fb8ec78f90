// Whether the teacher pastes each learner's subtotal, or has the page add it up.
import json { Json }

pub table Mode | label: Str {
  one_subtotal | "One subtotal"
  by_question  | "Question by question"
}

pub Mode is Json
