// What the rules come to on paper, from the workbook to the rows of its table. Each is worded as a
// harm that must never happen, and apart from the functions that it checks.
import ./curve { higher_mark_never_scores_lower }
import ./estimate { Term }
import ./equating { sat_near }
import ./reports { table_rows }
import ./support { learners_near }
import ./workbook { Workbook }

pub proof fn no_mark_is_missing_or_outscored_by_a_lower_one(workbook: Workbook) {
  claim if workbook.evidence.advice() returns advice
      and table_rows(workbook.curve(), workbook.levels, advice?.estimate) returns rows {
    rows.size == workbook.evidence.this.full_marks + 1 and every higher, row in rows {
      row.mark == higher and every lower in 0..higher {
        rows[lower].score <= row.score and rows[lower].rank <= row.rank
      }
    }
  }

  curve = workbook.curve()
  prove every higher in 0..=curve.full_marks() {
    every lower in 0..higher { curve.score(lower) <= curve.score(higher) }
  } by {
    higher_mark_never_scores_lower(curve, lower, higher)
  }
}

pub proof fn no_mark_with_few_learners_goes_unflagged(workbook: Workbook) {
  spec full_marks = workbook.evidence.this.full_marks
  claim if workbook.evidence.advice() returns advice
      and workbook.evidence.learners(Term.this) returns learners
      and table_rows(workbook.curve(), workbook.levels, advice?.estimate) returns rows {
    every mark in 0..=full_marks {
      sat_near(learners, mark, full_marks) >= 5 or rows[mark].is_thin
    }
  }

  // The estimate's group has as many near each mark as the class does.
  prove if workbook.evidence.learners(Term.this) returns learners
      and workbook.evidence.group(Term.this) returns group {
    every mark in 0..=full_marks {
      learners_near(group, mark) == sat_near(learners, mark, full_marks)
    }
  }
}
