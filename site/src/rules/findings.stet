// How each shared question went in the two terms, and whether it moved unlike the others, as one
// that has leaked would.
import ./questions { OutOf, Question }
import ./roster { Learner }
import ./statistics { hair, median, rounded, variance_of_mean }
import ./sums { Part }

pub const least_marks = 10
pub const least_judged = 3
pub const least_points = 15
const least_errors = 2.5

// One term's proper marks on a question, from the learners who shape the estimate.
pub data Sample { marks: List<Int>, out_of: OutOf }
pub data Samples { question: Question, last: Sample, this: Sample }

pub type Standing = unjudged | ordinary | easier | harder

// The averages are percentages. A term with no proper marks has none.
pub data Finding { question: Question, last: F64?, this: F64?, standing: Standing }

pub fn Sample.of(part: Part, learners: [Learner]) -> Sample {
  marks = learners.filter_map(learner => {
    if learner.entry is not :sat(_, :counted(_)) { return none }
    Int(try part.mark_in(learner.cells))
  })

  Sample { marks, out_of: part.out_of }
}

pub fn judge(questions: [Samples]) -> List<Finding> {
  // A question is judged exactly if it has ten marks in each term, and three questions have.
  claim result.size == questions.size
  claim every at, finding in result {
    finding.question == questions[at].question
      and (finding.standing != :unjudged)
        == (has_ten_marks(questions[at]) and questions.count(has_ten_marks) >= 3)
  }

  changes = questions.filter_map(samples => samples.change())
  prove changes.size == questions.count(has_ten_marks)
  usual: F64? = if changes.size >= least_judged { median(changes) } else { none }
  questions.map(samples => Finding {
    question: samples.question,
    last: samples.last.average(),
    this: samples.this.average(),
    standing: samples.standing(usual),
  })
}

spec fn has_ten_marks(samples: Samples) -> Bool {
  samples.last.marks.size >= 10 and samples.this.marks.size >= 10
}

pub fn Finding.change(self) -> F64? { (try @this) - (try @last) }

pub fn Finding.stands_out(self) -> Bool { @standing is :easier | :harder }

// Rounds an average, or a change in one, for showing.
pub fn whole_points(percentage: F64) -> Int { rounded(percentage).to_int_clamped(-100, 100) }

fn Samples.standing(self, usual: F64?) -> Standing {
  claim (result != :unjudged) == (has_ten_marks(self) and usual is not none)

  gap = (@change() else return :unjudged) - (usual else return :unjudged)
  error = (@last.variance() + @this.variance()).sqrt()
  if gap.abs() < F64(least_points) - hair or gap.abs() <= least_errors * error + hair {
    return :ordinary
  }

  if gap > 0.0 { :easier } else { :harder }
}

// Returns none if there are too few marks to judge it by.
fn Samples.change(self) -> F64? {
  claim (result is not none) == has_ten_marks(self)

  if min(@last.marks.size, @this.marks.size) < least_marks { return none }
  (try @this.average()) - (try @last.average())
}

fn Sample.average(self) -> F64? {
  if @marks.is_empty() { return none }
  100.0 * F64(@marks.sum()) / (F64(@marks.size) * F64(@out_of))
}

// The variance of the average, as a percentage.
fn Sample.variance(self) -> F64 { variance_of_mean(@marks) * (100.0 / F64(@out_of)).pow(2.0) }
