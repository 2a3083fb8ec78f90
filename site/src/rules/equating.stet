// Chained equipercentile equating, which finds what each of this term's marks was worth last term.
//
// The two groups may differ in ability, so their totals can't be compared directly. Instead a mark
// is matched to the shared subtotal that has the same standing in this term's group, and that
// subtotal to the mark that had the same standing in last term's.
import ./entries { Paper }
import ./roster { Learner }
import ./statistics { interpolate, position_of, standard_deviation }
import ./units { FullMarks, Mark }

pub data Script { mark: Mark, shared: Mark }

// The evidence from one term. It's all that the estimate sees of the learners.
pub data Group { paper: Paper, scripts: List<Script> }

pub fn Group.of(learners: [Learner], paper: Paper) -> Group {
  // Only those who sat the exam count, each once and with their own marks.
  claim result.paper == paper
  claim result.scripts.size == learners.count(learner => learner.entry is :sat(_, :counted(_)))
  claim every script: Script {
    result.scripts.count(it => it == script)
      == learners.count(learner => learner.entry == :sat(script.mark, :counted(script.shared)))
  }

  claim every script in result.scripts {
    any learner in learners { learner.entry == :sat(script.mark, :counted(script.shared)) }
  }

  claim every mark in 0..=paper.full_marks {
    result.scripts.count(it => 20 * ((it.mark - mark).abs() - 1) < paper.full_marks)
      == sat_near(learners, mark, paper.full_marks)
  }

  Group { paper, scripts: learners.filter_map(script_of) }
}

// How many have a subtotal, and a total within a twentieth of full marks of this one, rounded up.
pub spec fn sat_near(learners: [Learner], mark: Int, full_marks: Int) -> Int {
  learners.count(learner => {
    learner.entry is :sat(own, :counted(_)) and 20 * ((own - mark).abs() - 1) < full_marks
  })
}

fn script_of(learner: Learner) -> Script? {
  :sat(mark, :counted(shared)) = learner.entry else return none
  Script { mark, shared }
}

pub fn Group.marks(self) -> List<Int> { @scripts.map(script => Int(script.mark)) }
pub fn Group.subtotals(self) -> List<Int> { @scripts.map(script => Int(script.shared)) }

// Has last term's equivalent for each of this term's marks, from 0 to full marks.
pub fn equivalent_marks(this: Group, last: Group) -> List<F64> {
  claim result.size == this.paper.full_marks + 1

  this_shared = standings(this.subtotals(), this.paper.shared_marks)
  last_shared = standings(last.subtotals(), last.paper.shared_marks)
  last_totals = standings(last.marks(), last.paper.full_marks)
  standings(this.marks(), this.paper.full_marks).map(standing => {
    subtotal = position_of(this_shared, standing)
    mark = position_of(last_totals, interpolate(last_shared, subtotal))
    mark.clamp(0.0, F64(last.paper.full_marks))
  })
}

// Has the standing of each possible mark, as the log-odds of beating someone in the group. Unlike
// percentiles, those keep rising beyond the best and worst learners, so they can be inverted there.
fn standings(marks: [Int], full_marks: FullMarks) -> List<F64> {
  var counts = Map<Int, F64>()
  for mark in marks.sorted() { counts.get_or_insert(mark, 0.0) += 1.0 }

  // A class's marks are lumpy, so each is blurred. This is the chance of winning with each lead.
  blur = blur_for(marks, full_marks)
  chances =
    List.filled_by(2 * full_marks + 1, at => 1.0 / (1.0 + (F64(full_marks - at) / blur).exp()))

  List.filled_by(full_marks + 1, mark => {
    var wins = 0.0, losses = 0.0
    for other, count in counts {
      wins += count * chances[full_marks + mark - other]
      losses += count * chances[full_marks + other - mark]
    }

    wins.ln() - losses.ln()
  })
}

// This is Silverman's rule, scaled for a logistic kernel. It widens a group's totals and subtotals
// in the same proportion, so that the widening cancels. The floor keeps every chance above 0.
fn blur_for(marks: [Int], full_marks: FullMarks) -> F64 {
  max(0.6 * standard_deviation(marks) * F64(marks.size).pow(-0.2), F64(full_marks) / 500.0)
}
