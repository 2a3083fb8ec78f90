import random

fn samples_of(out_of: Int, last: [Int], this: [Int]) -> Samples {
  Samples {
    question: Question { line: 1, last: "", this: "", out_of: OutOf(out_of) },
    last: Sample { marks: last, out_of: OutOf(out_of) },
    this: Sample { marks: this, out_of: OutOf(out_of) },
  }
}

// Everyone earns the same, so there's no error. It's out of 1,000, so ten marks are a point.
fn moved_by(marks: Int, last_size: Size = 10, this_size: Size = 10) -> Samples {
  samples_of(1000, List.filled(last_size, 401), List.filled(this_size, 401 + marks))
}

fn standings(questions: [Samples]) -> List<Standing> { judge(questions).map(it => it.standing) }

test "a question stands out from exactly 15 points off the median change, and not from 14.9" {
  usual = each(-203, 0, 1, 7, 333)
  expect standings([-150, -149, 0, 149, 150].map(marks => moved_by(usual + marks)))
    == [:harder, :ordinary, :ordinary, :ordinary, :easier]
}

test "the median of an even number of changes is halfway between the middle two" {
  expect standings([200, 0, -99, 100].map(marks => moved_by(marks)))
    == [:easier, :ordinary, :ordinary, :ordinary]
}

test "a question is judged with ten marks in each term, and only if three have them" {
  short =
    each(moved_by(500, last_size: 9), moved_by(500, this_size: 9), moved_by(500, this_size: 0))
  expect standings([moved_by(0), moved_by(300), short]) == [:unjudged, :unjudged, :unjudged]
  expect standings([moved_by(0), moved_by(0), moved_by(300), short, short])
    == [:ordinary, :ordinary, :easier, :unjudged, :unjudged]
}

// Five learners each side of the average, by 24 points, give a standard error of 24 / 3 = 8.
test "a question has to be more than 2.5 standard errors off, and not just that many" {
  (marks, expected) = each((200, Standing.ordinary), (201, Standing.easier))
  noisy =
    samples_of(1000, List.filled(10, 401), List.filled_by(10, at => 161 + marks + 480 * (at % 2)))
  expect standings([moved_by(0), moved_by(0), noisy])[2] == expected
}

test "a half is rounded away from 0" {
  expect [47.49, 47.5, -0.4, -7.5, 100.0 * 0.145].map(whole_points) == [47, 48, 0, -8, 15]
}

// The ticket's words, with each learner's percentage worked out.
fn plain_standing(questions: [Samples], at: Size) -> Standing {
  changes = questions.filter(has_ten).map(it => plain_mean(it.this) - plain_mean(it.last))
  if changes.size < 3 or not has_ten(questions[at]) { return :unjudged }
  var middle = changes
  middle.sort_with((a, b) => a < b)
  while middle.size > 2 { middle = middle[1..middle.size - 1].map(it => it) }
  (last, this) = (questions[at].last, questions[at].this)
  gap = plain_mean(this) - plain_mean(last) - middle.sum() / F64(middle.size)
  error = (
    plain_variance(last) / F64(last.marks.size) + plain_variance(this) / F64(this.marks.size)
  ).sqrt()
  if gap.abs() < 14.999_999_9 or gap.abs() <= 2.500_000_01 * error { return :ordinary }
  if gap > 0.0 { :easier } else { :harder }
}

fn has_ten(samples: Samples) -> Bool { samples.last.marks.size > 9 and samples.this.marks.size > 9 }

fn percentages(sample: Sample) -> List<F64> {
  sample.marks.map(it => F64(it) / F64(sample.out_of) * 100.0)
}

fn plain_mean(sample: Sample) -> F64 { percentages(sample).sum() / F64(sample.marks.size) }

fn plain_variance(sample: Sample) -> F64 {
  percentages(sample).map(it => (it - plain_mean(sample)).pow(2.0)).sum()
    / F64(sample.marks.size - 1)
}

fn drawn_marks(edit rng: random.Rng, out_of: Int) -> List<Int> {
  chance = rng.float()
  List.filled_by(
    8 + rng.below(12),
    _ => List.filled_by(out_of, _ => rng.float()).count(it => it < chance),
  )
}

test "the judging agrees with a plain version of the rule" (seed: Int) {
  var rng = random.new(seed), questions = List<Samples>()
  for _ in 0..rng.below(9) {
    out_of = 1 + rng.below(8)
    last = drawn_marks(edit rng, out_of)
    questions.push(samples_of(out_of, last, drawn_marks(edit rng, out_of)))
  }

  expect standings(questions) == List.filled_by(questions.size, at => plain_standing(questions, at))
}

test "the standard error comes from each term's sample variance of the percentages" {
  noisy =
    samples_of(5, List.filled_by(12, at => 1 + at / 6), List.filled_by(12, at => 5 * (at / 6)))
  expect (noisy.last.variance() + noisy.this.variance()).sqrt().to_fixed(1) == "15.4"
}
