// What two terms' marks say about the exams, and how sure that is.
import random
import ./equating { Group, equivalent_marks }
import ./statistics { correlation, interpolate, mean }
import ./support { Stretch, learners_near, thin_stretches }
import ./units { Mark }

pub const least_group_size = 10
const resample_count = 400

// Below this, the shared questions are a poor miniature of the whole exam.
const least_correlation = 0.7

pub table Term | label: Str {
  last         | "Last term"
  this         | "This term"
}

pub type NoEstimate = too_few(Term, count: Int) | all_alike(Term) | shared_over_total(Term)

// The best guess, and a range that should hold the truth nine times in ten.
pub data Range { low: F64, best: F64, high: F64 }

pub data Estimate {
  // Last term's equivalent for each of this term's marks.
  equivalents: List<Range>,
  // The percentage of the paper that this exam cost its average learner. It's negative if the exam
  // was easier.
  harder_by: Range,
  thin: List<Stretch>,
  is_weakly_linked: Bool,
}

pub type Verdict = harder | easier | unclear

pub fn Estimate.new(this: Group, last: Group) -> Estimate {
  claim if succeeds { result.flags_thin_marks(this, last) }
  claim if min(this.scripts.size, last.scripts.size) < 10 { fails }

  check_groups(this, last)
  best = equivalent_marks(this, last)
  others = resampled_equivalents(this, last)
  nearest = best.map(mark => Mark(mark.round().to_int_clamped(0, last.paper.full_marks)))
  class_size = min(this.scripts.size, last.scripts.size)
  Estimate {
    equivalents: List.filled_by(
      best.size,
      mark => range_of(best[mark], others.map(it => it[mark]), class_size),
    ),
    harder_by: range_of(cost(best, this, last), others.map(it => cost(it, this, last)), class_size),
    thin: thin_stretches(this, last, nearest),
    is_weakly_linked: is_weakly_linked(this) or is_weakly_linked(last),
  }
}

pub fn Estimate.verdict(self) -> Verdict {
  if @harder_by.low > 0.0 { :harder } else if @harder_by.high < 0.0 { :easier } else { :unclear }
}

pub fn Estimate.is_thin(self, mark: Int) -> Bool { @thin.any(stretch => stretch.has(mark)) }

// Every mark up to full marks has an equivalent, and is flagged exactly if either term has too few
// learners near.
pub spec fn Estimate.flags_thin_marks(self, this: Group, last: Group) -> Bool {
  @equivalents.size == this.paper.full_marks + 1 and every mark, range in @equivalents {
    equivalent = range.best.round().to_int_clamped(0, last.paper.full_marks)
    @is_thin(mark) == (learners_near(this, mark) < 5 or learners_near(last, equivalent) < 5)
  }
}

pub fn check_groups(this: Group, last: Group) {
  check(last, :last)
  check(this, :this)
}

fn check(group: Group, term: Term) {
  if group.paper.shared_marks > group.paper.full_marks { fail NoEstimate.shared_over_total(term) }
  if group.scripts.size < least_group_size { fail NoEstimate.too_few(term, group.scripts.size) }
  if Set.of(group.marks()).size == 1 or Set.of(group.subtotals()).size == 1 {
    fail NoEstimate.all_alike(term)
  }
}

fn is_weakly_linked(group: Group) -> Bool {
  correlation(group.marks(), group.subtotals()) < least_correlation
}

fn cost(equivalents: [F64], this: Group, last: Group) -> F64 {
  average = mean(this.marks())
  last_share = interpolate(equivalents, average) / F64(last.paper.full_marks)
  100.0 * (last_share - average / F64(this.paper.full_marks))
}

// This is the bootstrap. Its seed is fixed, so the same marks always give the same band.
fn resampled_equivalents(this: Group, last: Group) -> List<List<F64>> {
  var rng = random.new(1), found = List<List<F64>>()
  for _ in 0..resample_count {
    found.push(equivalent_marks(resample(this, edit rng), resample(last, edit rng)))
  }

  found
}

// Sorting first keeps the order of the pasted rows from changing the band.
fn resample(group: Group, edit rng: random.Rng) -> Group {
  scripts = group.scripts.sorted_by(script => (script.mark, script.shared))
  Group { paper: group.paper, scripts: scripts.map(_ => scripts[rng.below(scripts.size)]) }
}

// Resamples of a small class vary less than real classes do, so their middle 90% would only hold
// the truth about 85% of the time. Shrinking each tail by 5 / class_size makes up for that, and is
// close to Hesterberg's expanded percentile interval.
fn range_of(best: F64, take others: List<F64>, class_size: Size) -> Range {
  require class_size >= least_group_size

  others.sort_with((a, b) => a < b)
  tail = (others.size * (class_size - 5)).ceil_div(20 * class_size)
  Range { low: min(others[tail], best), best, high: max(others[others.size - 1 - tail], best) }
}
