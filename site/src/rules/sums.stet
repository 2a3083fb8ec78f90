// Adds up a learner's subtotal from their marks on the questions in use.
import ./entries { Subtotal, read_cell }
import ./estimate { Term }
import ./layout { Layout }
import ./pasted { Row }
import ./questions { OutOf, Question, QuestionList, columns_headed, places }
import ./units { Mark }

// A question, as it is in one term's marks.
pub data Part { question: Question, heading: Text, column: Size, out_of: OutOf }

// How one term's rows are added up. `listed` has every column that the list names, in use or not.
pub data Recipe { listed: List<Size>, used: List<Part> }

// If any line is faulty for this term, nothing is added up.
pub fn Recipe.of(list: QuestionList, term: Term, layout: Layout) -> Recipe {
  questions = list.all()
  parts = parts_in(questions, term, layout) else []
  Recipe {
    listed: columns_headed(questions, term, layout),
    used: parts.filter(part => list.uses(part.question)),
  }
}

// Returns none if any line is faulty for this term.
pub fn parts_in(questions: [Question], term: Term, layout: Layout) -> List<Part>? {
  found = places(questions, term, layout)
  var parts = List<Part>()
  for at, question in questions {
    :column(column) = found[at] else return none
    parts.push(Part {
      question,
      heading: question.heading(term),
      column,
      out_of: try question.out_of,
    })
  }

  parts
}

// Returns none for a cell that's blank, absent, not whole or out of range.
pub fn Part.mark_in(self, cells: [Text]) -> u32? {
  :number(mark) = read_cell(try cells.get(@column)) else return none
  if 0 <= mark <= @out_of { u32(mark) } else { none }
}

// Even a mark that isn't a proper one, such as 2.5, shows that the learner was there.
pub fn Recipe.finds_marks(self, row: Row) -> Bool {
  @listed.any(column => row.cell(column).replace(",", ".").to_float() is some(mark) and mark > 0.0)
}

pub fn subtotal_in(row: Row, parts: [Part], total: Mark, is_ticked: Bool) -> Subtotal {
  if parts.is_empty() { return :not_added }
  gaps = parts.filter(part => part.mark_in(row.cells) is none)
  if not gaps.is_empty() { return :gaps(gaps.map(part => part.heading)) }
  sum = parts.filter_map(part => part.mark_in(row.cells)).sum(mark => Int(mark))
  if sum > total { return :over_total }
  if sum == 0 and total > 0 and not is_ticked { return :waiting }
  :counted(Mark(sum))
}
