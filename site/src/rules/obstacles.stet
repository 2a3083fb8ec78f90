// Whether the evidence gives an estimate, and what's in the way if it doesn't.
import ./advice { Advice }
import ./estimate { Estimate, NoEstimate, check_groups }
import ./evidence { Evidence }
import ./table_text { TableError }

pub type Obstacle =
  | unconfirmed_subtotals
  | faulty_list
  | no_question_in_use
  | no_estimate(NoEstimate)
  | bad_last_table(TableError)

// Says why there's no advice. Unlike the advice itself, this is quick enough to follow typing.
pub fn obstacles_in(evidence: Evidence) -> List<Obstacle> {
  var found = List<Obstacle>()
  if evidence.confirmation() == :waiting { found.push(:unconfirmed_subtotals) }
  if flaw_in(evidence) is some(flaw) { found.push(flaw) }
  found
}

fn flaw_in(evidence: Evidence) -> Obstacle? {
  _ = evidence.last_curve() catch e { return :bad_last_table(e) }
  if list_flaw_in(evidence) is some(flaw) { return flaw }
  check_groups(evidence.group(:this), evidence.group(:last)) catch e { return :no_estimate(e) }
  none
}

fn list_flaw_in(evidence: Evidence) -> Obstacle? {
  if evidence.mode == :one_subtotal { return none }
  if not evidence.faulty_lines().is_empty() { return :faulty_list }
  if evidence.questions.used().is_empty() { :no_question_in_use } else { none }
}

pub fn advice_from(evidence: Evidence) -> Advice? {
  claim if evidence.mode == :one_subtotal and evidence.last_subtotals == :waiting { result is none }
  claim if evidence.mode == :by_question and result is not none {
    (if evidence.faulty_lines() returns lines { lines.is_empty() })
      and if evidence.questions.used() returns used { not used.is_empty() }
  }

  claim if result is some(advice) { advice.band.size == evidence.this.full_marks + 1 }
  claim if result is some(advice) and evidence.last_curve() returns curve {
    advice.last_curve == curve
  }

  claim if result is some(advice)
      and evidence.group(:this) returns this
      and evidence.group(:last) returns last {
    min(this.scripts.size, last.scripts.size) >= 10 and advice.estimate.flags_thin_marks(this, last)
  }

  if evidence.confirmation() == :waiting or list_flaw_in(evidence) is not none { return none }
  Advice(Estimate(evidence.group(:this), evidence.group(:last)), evidence.last_curve()) catch _ {
    return none
  }
}
