// Turns the estimate into scores. A mark's fair score is the one that its equivalent got last term.
import ./curve { Curve, is_in_order }
import ./estimate { Estimate, Range }
import ./fitting
import ./levels { Level, Levels }
import ./statistics { interpolate, rounded }
import ./units { Mark, Score, max_mark, max_score }

// `band` has the fair score for each of this term's marks, and `best_scores` has it rounded.
pub type Advice {
  pub readonly estimate: Estimate,
  pub readonly band: List<Range>,
  pub readonly last_curve: Curve,
  best_scores: List<Score>,
}
  claim 2 <= @band.size <= max_mark + 1 and @best_scores.size == @band.size
  claim is_in_order(@best_scores)
  claim every score in @best_scores {
    @last_curve.score(0) <= score <= @last_curve.score(@last_curve.full_marks())
  }

pub data FairScore { low: Score, best: Score, high: Score }

// Where the estimate would begin a level. There's no `latest` if the band's lower edge never gets
// that high.
pub data FairCut { earliest: Int, best: Int, latest: Int? }

pub table Fairness | label: Str {
  harsh            | "Harsher than last term"
  fair             | "In the band"
  generous         | "Softer than last term"
}

pub fn Advice.new(estimate: Estimate, last_curve: Curve) -> Advice {
  require 2 <= estimate.equivalents.size <= max_mark + 1
  claim identical(result.estimate, estimate) and result.last_curve == last_curve
  claim result.band.size == estimate.equivalents.size

  scores = last_curve.scores().map(score => F64(score))
  band = estimate.equivalents.map(marks => Range {
    low: interpolate(scores, marks.low),
    best: interpolate(scores, marks.best),
    high: interpolate(scores, marks.high),
  })

  (lowest, highest) = (last_curve.score(0), last_curve.score(last_curve.full_marks()))
  best_scores = never_falling(band.map(range => nearest_score(range.best)), lowest, highest)
  Advice { estimate, band, last_curve, best_scores }
}

pub fn Advice.fair_score(self, mark: Mark) -> FairScore {
  require mark < @band.size
  claim never panics

  range = @band[mark]
  FairScore {
    low: nearest_score(range.low),
    best: @best_scores[mark],
    high: nearest_score(range.high),
  }
}

pub fn Advice.fair_cut(self, level: Level) -> FairCut? {
  FairCut {
    earliest: try @band.find_where(range => nearest_score(range.high) >= level.from),
    best: try @best_scores.find_where(score => score >= level.from),
    latest: @band.find_where(range => nearest_score(range.low) >= level.from),
  }
}

// Whether a curve begins a level earlier or later than any curve inside the band would.
pub fn Advice.fairness(self, level: Level, curve: Curve) -> Fairness {
  for mark, score in curve.scores() {
    fair = @fair_score(mark)
    if fair.high < level.from <= score { return :generous }
    if score < level.from <= fair.low { return :harsh }
  }

  :fair
}

// The estimate itself, with none of the shortcuts that a suggestion takes.
pub fn Advice.fair_curve(self) -> Curve {
  claim result.full_marks() == @band.size - 1
  claim every mark in 0..@band.size { result.score(mark) == @fair_score(mark).best }

  Curve.of_scores(@best_scores)
}

// A curve with few handles, for Follow the estimate.
pub fn Advice.suggestion(self, levels: Levels) -> Curve {
  claim result.full_marks() == @band.size - 1

  // Each mark gets its fair level, and a score within a point of its fair one.
  claim every mark in 1..result.full_marks() {
    levels.rank(result.score(mark)) == levels.rank(@fair_score(mark).best)
      and (result.score(mark) - @fair_score(mark).best).abs() <= 1
  }

  // No marks and full marks are the exceptions, and score what they did last term.
  claim result.score(0) == @last_curve.score(0)
  claim result.score(result.full_marks()) == @last_curve.score(@last_curve.full_marks())

  var scores = copy @best_scores
  scores[0] = @last_curve.score(0)
  scores[@band.size - 1] = @last_curve.score(@last_curve.full_marks())
  fitting.curve_near(scores, levels)
}

// The estimate only falls or strays by floating-point error, but a curve couldn't follow even that.
fn never_falling(scores: [Score], lowest: Score, highest: Score) -> List<Score> {
  require lowest <= highest
  claim result.size == scores.size and is_in_order(result)
  claim every score in result { lowest <= score <= highest }
  claim if is_in_order(scores) and scores.all(score => lowest <= score <= highest) {
    result == scores
  }

  var found = List<Score>(), floor = lowest
  for score in scores {
    invariant floor == (found.last() else lowest)

    floor = score.clamp(floor, highest)
    found.push(floor)
  }

  found
}

fn nearest_score(score: F64) -> Score { rounded(score).to_int_clamped(0, max_score) }
