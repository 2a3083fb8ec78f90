// Proofs about the whole workbook, from what the teacher enters to each learner and the table's
// rows. Each is worded as a harm that must never happen, and apart from the functions that it
// checks.
import ./awards { is_covered }
import ./curve { higher_mark_never_scores_lower }
import ./equating { sat_near }
import ./estimate { Term }
import ./evidence { Evidence }
import ./moving_on { next_term }
import ./obstacles { advice_from }
import ./questions { Question }
import ./reports { table_rows }
import ./sums { adds_up }
import ./support { learners_near }
import ./workbook { Workbook }

pub proof fn no_mark_is_missing_or_outscored_by_a_lower_one(workbook: Workbook) {
  claim if advice_from(workbook.evidence) returns advice
      and table_rows(workbook.curve(), workbook.levels, advice?.estimate) returns rows {
    rows.size == workbook.evidence.this.full_marks + 1 and every higher, row in rows {
      row.mark == higher and every lower in 0..higher {
        rows[lower].score <= row.score and rows[lower].rank <= row.rank
      }
    }
  }

  curve = workbook.curve()
  prove every higher in 0..=curve.full_marks() {
    every lower in 0..higher { curve.score(lower) <= curve.score(higher) }
  } by {
    higher_mark_never_scores_lower(curve, lower, higher)
  }
}

pub proof fn no_mark_with_few_learners_goes_unflagged(workbook: Workbook) {
  spec full_marks = workbook.evidence.this.full_marks
  claim if advice_from(workbook.evidence) returns advice
      and workbook.evidence.learners(Term.this) returns learners
      and table_rows(workbook.curve(), workbook.levels, advice?.estimate) returns rows {
    every mark in 0..=full_marks {
      sat_near(learners, mark, full_marks) >= 5 or rows[mark].is_thin
    }
  }

  // The estimate's group has as many near each mark as the class does.
  prove if workbook.evidence.learners(Term.this) returns learners
      and workbook.evidence.group(Term.this) returns group {
    every mark in 0..=full_marks {
      learners_near(group, mark) == sat_near(learners, mark, full_marks)
    }
  }
}

pub proof fn curve_covers_every_learner(workbook: Workbook) {
  claim if workbook.evidence.learners(:this) returns learners {
    every learner in learners { is_covered(learner, workbook.curve()) }
  }
}

// The group is all that the estimate sees of a term, and each 0 in it is a ticked learner's.
pub proof fn no_zero_shapes_the_estimate_unticked(evidence: Evidence, term: Term) {
  claim if evidence.learners(term) returns learners and evidence.group(term) returns group {
    every script in group.scripts {
      (script.mark > 0 and script.shared > 0) or any learner in learners {
        learner.entry == :sat(script.mark, :counted(script.shared))
          and if script.mark == 0 {
            evidence.sheet(term).real_zeros.has(learner.name)
          } else {
            evidence.sheet(term).real_zero_subtotals.has(learner.name)
          }
      }
    }
  }
}

// Whichever way the page asks, by naming headings or on a learner's line, it asks of the whole
// term. Only a learner who sat gets a score, and the group is all that the estimate sees.
pub proof fn no_row_counts_while_headings_are_in_doubt(evidence: Evidence, term: Term) {
  claim if evidence.layout(term) returns layout
      and evidence.learners(term) returns learners
      and evidence.group(term) returns group
      and (layout.basis is :doubt(_)
        or not layout.basis.doubts().is_empty()
        or learners.any(it => it.entry is :unreadable(:unclear_headings | :no_headings))) {
    learners.all(it => it.entry is :unreadable(:unclear_headings | :no_headings))
      and group.scripts.is_empty()
  }
}

// The questions in use are one list, whichever term this is.
pub proof fn no_subtotal_rests_on_other_questions_or_on_a_gap(evidence: Evidence, term: Term) {
  claim if evidence.mode == :by_question
      and evidence.questions.used() returns used
      and evidence.layout(term) returns layout
      and evidence.learners(term) returns learners {
    every learner in learners {
      if learner.entry is :sat(_, :counted(subtotal)) {
        adds_up(subtotal, used, term, layout, learner.cells)
      }
    }
  }
}

// A score and a level follow from the mark, the curve and the levels.
pub proof fn no_use_tick_changes_a_result(before: Workbook, question: Question, is_used: Bool) {
  claim if with_use(before, question, is_used) returns after {
    after.drawn == before.drawn
      and after.curve() == before.curve()
      and after.levels == before.levels
      and every term: Term {
        if before.evidence.learners(term) returns was
            and after.evidence.learners(term) returns now {
          now.size == was.size and every at, learner in now {
            learner.line == was[at].line and learner.entry.mark() == was[at].entry.mark()
          }
        }
      }
  }

  // A total of 0 counts by its learner's name, and those are the same too.
  prove every term: Term {
    if with_use(before, question, is_used) returns after
        and before.evidence.learners(term) returns was
        and after.evidence.learners(term) returns now {
      now.size == was.size and every at, learner in now { learner.name == was[at].name }
    }
  }
}

fn with_use(take workbook: Workbook, question: Question, is_used: Bool) -> Workbook {
  workbook.evidence.questions.set_use(question, is_used)
  workbook
}

// Only the teacher knows which questions the next exam shares, so no marks can speak for her, and
// nor can switching.
pub proof fn no_marks_give_an_estimate_after_moving_on(workbook: Workbook, other: Evidence) {
  claim if next_term(workbook) returns next
      and advice_from(with_marks_of(next.evidence, other)) returns advice {
    advice is none
  }
}

spec fn with_marks_of(evidence: Evidence, other: Evidence) -> Evidence {
  Evidence {
    ..evidence,
    last: other.last,
    this: other.this,
    shared_marks: other.shared_marks,
    standard: other.standard,
    mode: other.mode,
  }
}
