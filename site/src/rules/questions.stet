// The teacher's list of shared questions, and where each of them is in a term's marks.
import fields
import json { Json }
import unicode
import ./entries { read_cell }
import ./estimate { Term }
import ./layout { Layout }
import ./pasted { Row }

pub type OutOf = u32 where it > 0

// One line of the list. It has no `out_of` unless the rest of the line is a whole number above 0.
pub data Question { key line: Int, last: Text, this: Text, out_of: OutOf? }
pub Question is fields.Fields

// A question is known by its two headings, wherever its line is and whatever it's out of.
data Pair { last: Text, this: Text }
Pair is Json

pub type QuestionList { pub readonly text: Text = "", left_out: List<Pair> = [] }
pub QuestionList is Json

pub type HeadingFault = missing | twice | name | total | listed(line: Int)
pub type Place = column(Size) | faulty(HeadingFault)
pub type LineFault = heading(Term, HeadingFault) | bad_out_of
pub data FaultyLine { question: Question, faults: List<LineFault> }

pub fn QuestionList.new(text: Str) -> QuestionList { QuestionList { text } }

pub fn QuestionList.all(self) -> List<Question> { questions_in(@text) }

pub fn QuestionList.uses(self, question: Question) -> Bool { not @left_out.has(question.pair()) }

pub fn QuestionList.used(self) -> List<Question> { @all().filter(question => @uses(question)) }

// What a subtotal is out of. It means nothing while a line is faulty.
pub fn QuestionList.full_marks(self) -> Size {
  @used().filter_map(question => question.out_of).sum(marks => Int(marks))
}

pub fn QuestionList.set_use(edit self, question: Question, is_used: Bool) {
  claim @text == old @text and @uses(question) == is_used
  claim every other: Question { other.is_same(question) or @uses(other) == old @uses(other) }

  pair = question.pair()
  @left_out.retain(other => other != pair)
  if not is_used { @left_out.push(pair) }
}

pub fn QuestionList.edit_text(edit self, text: Str) {
  // A question is out of use exactly if it was before, and its two headings are still listed.
  claim @text == text
  claim every question: Question {
    @uses(question) == (old @uses(question) or not @all().any(other => other.is_same(question)))
  }

  listed = questions_in(text).map(question => question.pair())
  @left_out.retain(pair => listed.has(pair))
  @text = text
}

pub fn Question.heading(self, term: Term) -> Str {
  match term {
    :last => @last
    :this => @this
  }
}

spec fn Question.is_same(self, other: Question) -> Bool {
  unicode.name_key(@last) == unicode.name_key(other.last)
    and unicode.name_key(@this) == unicode.name_key(other.this)
}

fn Question.pair(self) -> Pair {
  Pair { last: unicode.name_key(@last), this: unicode.name_key(@this) }
}

fn questions_in(text: Str) -> List<Question> {
  pasted.rows(text).map(row => Question {
    line: row.line,
    last: row.cell(0),
    this: row.cell(1),
    out_of: out_of_in(row),
  })
}

// A fourth cell may be the rest of a number such as 2,5.
fn out_of_in(row: Row) -> OutOf? {
  :number(marks) = read_cell(row.cell(2)) else return none
  if row.cells[3..].any(cell => not cell.is_empty()) { return none }
  OutOf.of(marks)
}

pub fn faulty_lines(questions: [Question], last: Layout, this: Layout) -> List<FaultyLine> {
  // Each faulty line is named, and no other is.
  claim every at, question in questions {
    is_sound(questions, at, last, this) or result.any(line => line.question == question)
  }

  claim every line in result {
    any at, question in questions {
      line.question == question and not is_sound(questions, at, last, this)
    }
  }

  (in_last, in_this) = (places(questions, :last, last), places(questions, :this, this))
  lines = List.filled_by(questions.size, at => {
    var faults = List<LineFault>()
    if in_last[at] is :faulty(fault) { faults.push(:heading(:last, fault)) }
    if in_this[at] is :faulty(fault) { faults.push(:heading(:this, fault)) }
    if questions[at].out_of is none { faults.push(:bad_out_of) }
    FaultyLine { question: questions[at], faults }
  })

  lines.filter(line => not line.faults.is_empty())
}

// Has the column of each question in one term's marks, or else what's wrong with its heading.
pub fn places(questions: [Question], term: Term, layout: Layout) -> List<Place> {
  claim result.size == questions.size
  claim every at, place in result {
    if place is :column(column) {
      is_found_at(questions, at, term, layout, column)
    } else {
      every column: Size { not is_found_at(questions, at, term, layout, column) }
    }
  }

  :headings(row, columns) =
    layout.basis else return List.filled(questions.size, Place.faulty(:missing))
  (wanted, headings) = (keys_for(questions, term), keys_in(row))
  List.filled_by(questions.size, at => {
    key = wanted[at]
    column = headings.find(key) else return :faulty(:missing)
    if key.is_empty() { return :faulty(:missing) }
    if headings[column + 1..].has(key) { return :faulty(:twice) }
    if layout.names.has(column) { return :faulty(:name) }
    if column == columns.total { return :faulty(:total) }
    if wanted[..at].find(key) is some(earlier) { return :faulty(:listed(questions[earlier].line)) }
    Place.column(column)
  })
}

spec fn is_sound(questions: [Question], at: Int, last: Layout, this: Layout) -> Bool {
  questions[at].out_of is not none
    and (any column: Size { is_found_at(questions, at, :last, last, column) })
    and any column: Size { is_found_at(questions, at, :this, this, column) }
}

// This column, and no other, has the heading. It's not a name's or the total's, and no earlier line
// has it.
pub spec fn is_found_at(
  questions: [Question],
  at: Int,
  term: Term,
  layout: Layout,
  column: Size,
) -> Bool {
  key = unicode.name_key(questions[at].heading(term))
  :headings(headings, columns) = layout.basis else return false
  not key.is_empty()
    and column < headings.cells.size
    and (every other, cell in headings.cells {
      (unicode.name_key(cell) == key) == (other == column)
    })
    and not layout.names.has(column)
    and column != columns.total
    and every earlier in 0..at { unicode.name_key(questions[earlier].heading(term)) != key }
}

// The columns of marks that have a listed heading, even on a line that's faulty.
pub fn columns_headed(questions: [Question], term: Term, layout: Layout) -> List<Size> {
  :headings(row, columns) = layout.basis else return []
  (wanted, headings) = (keys_for(questions, term), keys_in(row))
  List.filled_by(headings.size, column => Size(column)).filter(column => {
    not headings[column].is_empty()
      and wanted.has(headings[column])
      and not layout.names.has(column)
      and column != columns.total
  })
}

fn keys_for(questions: [Question], term: Term) -> List<Text> {
  questions.map(question => unicode.name_key(question.heading(term)))
}

fn keys_in(row: Row) -> List<Text> { row.cells.map(cell => unicode.name_key(cell)) }
