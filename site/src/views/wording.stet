// Sentences that several views share.
import ../rules/estimate { NoEstimate, least_group_size }
import ../rules/evidence { Evidence }
import ../rules/obstacles { Obstacle }
import ../rules/questions { Question }
import ../rules/table_text { TableError }

// Last term's name, for the middle of a sentence.
pub fn last_term(evidence: Evidence) -> Text {
  if evidence.last.name.is_blank() { "last term" } else { evidence.title(:last) }
}

pub fn question(listed: Question) -> Text {
  "last term's {listed.last} (this term's {listed.this})"
}

pub fn obstacles(found: [Obstacle]) -> Text { found.map(obstacle).join(" ") }

fn obstacle(found: Obstacle) -> Text {
  match found {
    :unconfirmed_subtotals => "Last term's subtotals need confirming, with the tick under its marks, before there can be an estimate."
    :faulty_list => "There's no estimate while a line in the list of shared questions is faulty."
    :no_question_in_use =>
      "An estimate needs at least one shared question that's listed and in use."
    :no_estimate(reason) => no_estimate(reason)
    :bad_last_table(error) => bad_table(error)
  }
}

fn no_estimate(reason: NoEstimate) -> Text {
  match reason {
    :too_few(term, count) => "{term.label} has {count.with_noun("learner", "learners")} with a total and a shared subtotal, and an estimate needs {least_group_size}."
    :all_alike(term) =>
      "{term.label}'s totals or subtotals are all the same, so they can't link the exams."
    :shared_over_total(term) =>
      "{term.label}'s whole exam is out of less than the shared questions are."
  }
}

fn bad_table(error: TableError) -> Text {
  match error {
    :bad_row(line) => "Line {line} of last term's conversion needs a mark on that exam, a comma, and a score from 0 to 100."
    :unclear_columns => "Last term's conversion needs just two numbers on each line: the raw mark, and then its score."
    :not_rising => "Last term's conversion repeats a mark, or gives a higher mark a lower score."
  }
}
