// What the rules for questions come to, from the workbook to each learner. Each is worded as a harm
// that must never happen, and apart from the functions that it checks.
import ./estimate { Term }
import ./questions { Question }
import ./sums { adds_up }
import ./workbook { Evidence, Workbook }

// The questions in use are one list, whichever term this is.
pub proof fn no_subtotal_rests_on_other_questions_or_on_a_gap(evidence: Evidence, term: Term) {
  claim if evidence.mode == :by_question
      and evidence.questions.used() returns used
      and evidence.layout(term) returns layout
      and evidence.learners(term) returns learners {
    every learner in learners {
      if learner.entry is :sat(_, :counted(subtotal)) {
        adds_up(subtotal, used, term, layout, learner.cells)
      }
    }
  }
}

// A score and a level follow from the mark, the curve and the levels.
pub proof fn no_use_tick_changes_a_result(before: Workbook, question: Question, is_used: Bool) {
  claim if with_use(before, question, is_used) returns after {
    after.drawn == before.drawn
      and after.curve() == before.curve()
      and after.levels == before.levels
      and every term: Term {
        if before.evidence.learners(term) returns was
            and after.evidence.learners(term) returns now {
          now.size == was.size and every at, learner in now {
            learner.line == was[at].line and learner.entry.mark() == was[at].entry.mark()
          }
        }
      }
  }

  // A total of 0 counts by its learner's name, and those are the same too.
  prove every term: Term {
    if with_use(before, question, is_used) returns after
        and before.evidence.learners(term) returns was
        and after.evidence.learners(term) returns now {
      now.size == was.size and every at, learner in now { learner.name == was[at].name }
    }
  }
}

fn with_use(take workbook: Workbook, question: Question, is_used: Bool) -> Workbook {
  workbook.evidence.questions.set_use(question, is_used)
  workbook
}
