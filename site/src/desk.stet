// The saved workbook, and all that follows from it.
import storage
import ./pulls
import ./rules/curve { Curve }
import ./rules/entries { Zero }
import ./rules/estimate { Term }
import ./rules/example
import ./rules/findings { Finding }
import ./rules/levels { Levels }
import ./rules/mode { Mode }
import ./rules/obstacles { advice_from, obstacles_in }
import ./rules/questions { Question }
import ./rules/sheet { Sheet }
import ./rules/units { FullMarks }
import ./rules/workbook { Workbook }

live saved = storage.slot("workbook", example.workbook(), on.outside_change: pulls.forget())

pub live workbook = @saved.value
pub live is_unreadable = @saved.is_unreadable
pub live evidence = @workbook.evidence
pub live levels = @workbook.levels
pub live curve = @workbook.curve()
pub live learners = @evidence.learners(:this)
pub live obstacles = obstacles_in(@evidence)
pub live advice = advice_from(@evidence)
pub live fair_curve = @advice?.fair_curve()

// This asks the obstacles, and not the advice, so that it's quick enough to follow typing.
pub live findings: List<Finding> = if @evidence.mode == :by_question and @obstacles.is_empty() {
  @evidence.findings()
} else {
  []
}

pub fn open(other: Workbook) {
  pulls.forget()
  @saved.set(other)
}

pub fn set_curve(drawn: Curve?) { @saved.change(it => it.drawn = copy drawn) }

pub fn set_levels(chosen: Levels) { @saved.change(it => it.levels = copy chosen) }

pub fn set_name(term: Term, name: Str) { @saved.change(it => it.evidence.sheet(term).name = name) }

pub fn set_full_marks(term: Term, marks: FullMarks) {
  if term == :this and marks != @evidence.this.full_marks { pulls.forget() }
  @saved.change(it => it.evidence.sheet(term).full_marks = marks)
}

pub fn edit_marks(term: Term, text: Str) { @saved.change(it => it.evidence.edit_marks(term, text)) }

// A file is another class, however like this one it looks, so it starts with no ticks.
pub fn replace_marks(term: Term, text: Str) {
  @saved.change(it => {
    edit sheet = it.evidence.sheet(term)
    sheet = Sheet(sheet.name, sheet.full_marks, text)
  })
}

pub fn set_tick(term: Term, zero: Zero, name: Str, is_ticked: Bool) {
  @saved.change(it => it.evidence.sheet(term).set_tick(zero, name, is_ticked))
}

pub fn confirm_subtotals(is_ticked: Bool) {
  @saved.change(it => it.evidence.confirm_subtotals(is_ticked))
}

pub fn choose(mode: Mode) { @saved.change(it => it.evidence.choose(mode)) }

pub fn edit_questions(text: Str) { @saved.change(it => it.evidence.edit_questions(text)) }

pub fn set_use(question: Question, is_used: Bool) {
  @saved.change(it => it.evidence.questions.set_use(question, is_used))
}

pub fn set_shared_marks(marks: FullMarks) { @saved.change(it => it.evidence.shared_marks = marks) }

pub fn set_last_table(text: Str) { @saved.change(it => it.evidence.standard = :typed(text)) }
