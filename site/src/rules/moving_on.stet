// Move on to next term.
import ./evidence { Evidence }
import ./questions { QuestionList }
import ./sheet { Sheet }
import ./workbook { Workbook }

// This term and its conversion become the standard that the next exam is held to.
pub fn next_term(workbook: Workbook) -> Workbook {
  // It hands over the very curve that the table was printed from, with the same levels and marks.
  claim result.evidence.last_curve() == workbook.curve()
  claim result.levels == workbook.levels and result.evidence.last == workbook.evidence.this
  claim result.evidence.shared_marks == workbook.evidence.shared_marks
  claim result.evidence.mode == workbook.evidence.mode

  // So the only curve that it erases is one that's set aside, of which she has to be told.
  claim if workbook.drawn is some(drawn) {
    (result.evidence.last_curve() == drawn) == (workbook.set_aside() is none)
  }

  // Nothing of this term's is taken for the next one's.
  claim result.evidence.this.pasted.is_empty() and result.evidence.this.real_zeros.is_empty()
  claim result.evidence.this.real_zero_subtotals.is_empty()
  claim result.drawn is none and result.evidence.last_subtotals == :waiting
  claim result.evidence.questions == QuestionList("")

  evidence = Evidence {
    last: workbook.evidence.this,
    this: Sheet("", workbook.evidence.this.full_marks, ""),
    shared_marks: workbook.evidence.shared_marks,
    standard: :carried(workbook.curve()),
    last_subtotals: :waiting,
    mode: workbook.evidence.mode,
    questions: QuestionList(""),
  }

  Workbook { evidence, levels: workbook.levels }
}
