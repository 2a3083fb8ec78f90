// Turns the estimate into scores. A mark's fair score is the one that its equivalent got last term.
import ./curve { Curve, Handle }
import ./estimate { Estimate, Range }
import ./levels { Level, Levels }
import ./statistics { interpolate }
import ./units { Mark, Score, max_score }

// `band` has the fair score for each of this term's marks, before rounding.
pub data Advice { estimate: Estimate, band: List<Range>, last_curve: Curve }

pub data FairScore { low: Score, best: Score, high: Score }

// Where the estimate would begin a level. There's no `latest` if the band's lower edge never gets
// that high.
pub data FairCut { earliest: Int, best: Int, latest: Int? }

pub table Fairness | label: Str {
  harsh            | "Harsher than last term"
  fair             | "In the band"
  generous         | "Softer than last term"
}

pub fn Advice.new(estimate: Estimate, last_curve: Curve) -> Advice {
  scores = last_curve.scores().map(score => F64(score))
  band = estimate.equivalents.map(marks => Range {
    low: interpolate(scores, marks.low),
    best: interpolate(scores, marks.best),
    high: interpolate(scores, marks.high),
  })

  Advice { estimate, band, last_curve }
}

pub fn Advice.fair_score(self, mark: Mark) -> FairScore {
  range = @band[mark]
  FairScore { low: whole(range.low), best: whole(range.best), high: whole(range.high) }
}

pub fn Advice.fair_cut(self, level: Level) -> FairCut? {
  FairCut {
    earliest: try @band.find_where(range => whole(range.high) >= level.from),
    best: try @band.find_where(range => whole(range.best) >= level.from),
    latest: @band.find_where(range => whole(range.low) >= level.from),
  }
}

// Whether a curve begins a level earlier or later than any curve inside the band would.
pub fn Advice.fairness(self, level: Level, curve: Curve) -> Fairness {
  for mark, score in curve.scores() {
    fair = @fair_score(mark)
    if fair.high < level.from <= score { return :generous }
    if score < level.from <= fair.low { return :harsh }
  }

  :fair
}

// A curve with few handles, which gives each mark its fair level, and a score within a point of
// its fair one. No marks and full marks are the exceptions, and score what they did last term.
pub fn Advice.suggestion(self, levels: Levels) -> Curve {
  full_marks = @band.size - 1
  var curve = Curve.percentages(full_marks)
    .pulled(Handle { mark: 0, score: @last_curve.score(0) })
    .pulled(Handle { mark: full_marks, score: @last_curve.score(@last_curve.full_marks()) })

  targets =
    List.filled_by(full_marks - 1, at => Handle { mark: at + 1, score: @fair_score(at + 1).best })
  var unused = copy targets
  while unused.max_by(wanted => miss(curve, wanted, levels)) is some(worst) {
    if miss(curve, worst, levels) <= 1 { break }
    curve = curve.pulled(worst)
    unused.retain(other => other != worst)
  }

  without_spare_handles(curve, targets, levels)
}

// A later handle often makes an earlier one needless, and a crowd of them is hard to drag.
fn without_spare_handles(curve: Curve, targets: [Handle], levels: Levels) -> Curve {
  var kept = curve
  for handle in curve.handles {
    simpler = kept.without(handle.mark)
    if targets.all(wanted => miss(simpler, wanted, levels) <= 1) { kept = simpler }
  }

  kept
}

// A wrong level counts as one more point, so it's never close enough.
fn miss(curve: Curve, wanted: Handle, levels: Levels) -> Int {
  score = curve.score(wanted.mark)
  (score - wanted.score).abs() + if levels.rank(score) == levels.rank(wanted.score) { 0 } else { 1 }
}

// The hair that's added keeps an exact half from being rounded down by floating-point error.
fn whole(score: F64) -> Score { (score + 1e-9).round().to_int_clamped(0, max_score) }
