// The saved workbook, and all that follows from it.
import storage
import ./pulls
import ./rules/curve { Curve }
import ./rules/estimate { Term }
import ./rules/example
import ./rules/levels { Levels }
import ./rules/units { FullMarks }
import ./rules/workbook { Sheet, Workbook }

live saved = storage.slot("workbook", example.workbook(), on.outside_change: pulls.forget())

pub live workbook = @saved.value
pub live is_unreadable = @saved.is_unreadable
pub live evidence = @workbook.evidence
pub live levels = @workbook.levels
pub live curve = @workbook.curve()
pub live learners = @evidence.learners(:this)
pub live obstacle = @evidence.obstacle()
pub live advice = @evidence.advice()
pub live suggestion = @advice?.suggestion(@levels)

pub fn open(other: Workbook) {
  pulls.forget()
  @saved.set(other)
}

pub fn set_curve(drawn: Curve) { @saved.change(it => it.drawn = copy drawn) }

pub fn set_levels(chosen: Levels) { @saved.change(it => it.levels = copy chosen) }

pub fn set_sheet(term: Term, sheet: Sheet) {
  if term == :this and sheet.full_marks != @evidence.this.full_marks { pulls.forget() }
  @saved.change(it => it.evidence.sheet(term) = copy sheet)
}

pub fn set_shared_marks(marks: FullMarks) { @saved.change(it => it.evidence.shared_marks = marks) }

pub fn set_last_table(text: Str) { @saved.change(it => it.evidence.last_table = text) }
