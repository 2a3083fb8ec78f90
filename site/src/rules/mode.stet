// Whether the teacher pastes each learner's subtotal, or has the page add it up. In reading marks,
// the two ways differ over:
// - whether rival subtotals leave a doubt, in `Candidates.of`;
// - which rows are headings, in headings.stet;
// - whether headings are needed, and how like the first a later row has to be, in `Basis.of`;
// - how short a row may be, what a fault says and where the subtotal comes from, in row_entry.stet.
import json { Json }

pub table Mode | label: Str {
  one_subtotal | "One subtotal"
  by_question  | "Question by question"
}

pub Mode is Json
