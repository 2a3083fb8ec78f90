// Adds up a learner's subtotal from their marks on the questions in use.
import unicode
import ./entries { Cell, Subtotal, figure_in, read_cell }
import ./estimate { Term }
import ./layout { Layout }
import ./pasted { Row }
import ./questions { OutOf, Question, QuestionList, columns_headed, is_found_at, places }
import ./units { Mark }

// A question, as it is in one term's marks.
pub data Part { question: Question, heading: Text, column: Size, out_of: OutOf }

// How one term's rows are added up. `listed` has every column that the list names, in use or not.
pub data Recipe { listed: List<Size>, used: List<Part> }

pub const no_questions = Recipe { listed: [], used: [] }

// Nothing is added up with One subtotal, or if any line is faulty for this term.
pub fn Recipe.of(list: QuestionList, term: Term, layout: Layout) -> Recipe {
  claim if layout.mode == :by_question { result.listed == columns_headed(list.all(), term, layout) }
  claim if list.used() returns used {
    result.used.is_empty() or are_parts_of(result.used, used, term, layout)
  }

  if layout.mode == :one_subtotal { return no_questions }
  questions = list.all()
  parts = parts_in(questions, term, layout) else []
  Recipe {
    listed: columns_headed(questions, term, layout),
    used: parts.filter(part => list.uses(part.question)),
  }
}

// Returns none if any line is faulty for this term.
pub fn parts_in(questions: [Question], term: Term, layout: Layout) -> List<Part>? {
  claim if result is some(parts) {
    parts.size == questions.size and every at, part in parts {
      part.question == questions[at]
        and part.out_of == questions[at].out_of
        and is_found_at(questions, at, term, layout, part.column)
    }
  }

  claim if result is some(parts) { are_parts_of(parts, questions, term, layout) }

  found = places(questions, term, layout)
  var parts = List<Part>()
  for at, question in questions {
    :column(column) = found[at] else return none
    parts.push(Part {
      question,
      heading: question.heading(term),
      column,
      out_of: try question.out_of,
    })
  }

  parts
}

// Returns none for a cell that's blank, absent, not whole or out of range.
pub fn Part.mark_in(self, cells: [Text]) -> u32? {
  claim (result is not none) == is_proper(cells, @column, @out_of)
  claim if result is some(mark) { mark == number_in(cells, @column) }

  :number(mark) = read_cell(try cells.get(@column)) else return none
  if 0 <= mark <= @out_of { u32(mark) } else { none }
}

// Even a mark that isn't a proper one, such as 2.5, shows that the learner was there.
pub fn has_marks(row: Row, columns: [Size]) -> Bool {
  columns.any(column => figure_in(row.cell(column)) is some(mark) and mark > 0.0)
}

pub fn subtotal_in(row: Row, parts: [Part], total: Mark, is_ticked: Bool) -> Subtotal {
  // A subtotal counts exactly if every question has a proper mark, they fit in the total, and any 0
  // has its tick. It's then their sum.
  spec by_hand = sum_of(row, parts)
  claim (result is :counted(_))
    == (has_every_mark(row, parts)
      and by_hand <= total
      and (by_hand > 0 or total == 0 or is_ticked))
  claim if result is :counted(subtotal) { subtotal == by_hand }

  if parts.is_empty() { return :not_added }
  var gaps = List<Text>(), sum = 0
  for at, part in parts {
    invariant gaps.is_empty() == parts[..at].all(it => is_proper(row.cells, it.column, it.out_of))
    invariant if gaps.is_empty() { sum == sum_of(row, parts[..at]) }

    if part.mark_in(row.cells) is some(mark) { sum += mark } else { gaps.push(part.heading) }
  }

  if not gaps.is_empty() { return :gaps(gaps) }
  if sum > total { return :over_total }
  if sum == 0 and total > 0 and not is_ticked { return :waiting }
  :counted(Mark(sum))
}

pub spec fn has_every_mark(row: Row, parts: [Part]) -> Bool {
  not parts.is_empty() and parts.all(part => is_proper(row.cells, part.column, part.out_of))
}

pub spec fn sum_of(row: Row, parts: [Part]) -> Int {
  parts.sum(part => number_in(row.cells, part.column))
}

// Every one of these questions has a proper mark under its heading, and this is their sum.
pub spec fn adds_up(
  subtotal: Int,
  used: [Question],
  term: Term,
  layout: Layout,
  cells: [Text],
) -> Bool {
  not used.is_empty()
    and subtotal == used.sum(it => number_in(cells, column_under(it.heading(term), layout)))
    and used.all(it => is_proper(cells, column_under(it.heading(term), layout), it.out_of))
}

spec fn are_parts_of(parts: [Part], questions: [Question], term: Term, layout: Layout) -> Bool {
  parts.map(part => part.question) == questions and parts.all(part => {
    part.out_of == part.question.out_of
      and column_under(part.question.heading(term), layout) == part.column
  })
}

spec fn column_under(heading: Str, layout: Layout) -> Size? {
  :headings(row, _) = layout.basis else return none
  row.cells.find_where(cell => unicode.name_key(cell) == unicode.name_key(heading))
}

spec fn is_proper(cells: [Text], column: Size?, out_of: OutOf?) -> Bool {
  cell_at(cells, column) is :number(mark) and out_of is some(most) and 0 <= mark <= most
}

spec fn number_in(cells: [Text], column: Size?) -> Int {
  if cell_at(cells, column) is :number(mark) { mark } else { 0 }
}

spec fn cell_at(cells: [Text], column: Size?) -> Cell {
  if column is some(at) and at < cells.size { read_cell(cells[at]) } else { :blank }
}
