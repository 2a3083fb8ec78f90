// How many of a term's rows are of each kind, for its card and for the other screens' notices.
import ./roster { Learner }

// Each row is a learner who sat, an absence, or left out until checked. The last two counts are of
// learners who sat and have a score, but don't shape the estimate.
pub data Tally {
  sat: Int = 0,
  absent: Int = 0,
  left_out: Int = 0,
  waiting_subtotals: Int = 0,
  with_gaps: Int = 0,
}

pub fn Tally.of(learners: [Learner]) -> Tally {
  var tally = Tally {}
  for learner in learners {
    match learner.entry {
      :absent => tally.absent += 1
      :unconfirmed_zero | :unreadable(_) => tally.left_out += 1
      :sat(_, subtotal) => {
        tally.sat += 1
        if subtotal is :waiting { tally.waiting_subtotals += 1 }
        if subtotal is :gaps(_) | :over_total { tally.with_gaps += 1 }
      }
    }
  }

  tally
}
