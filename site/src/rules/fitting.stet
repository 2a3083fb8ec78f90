// Finds a curve with few handles that stays close to a score for every mark.
import ./curve { Curve, Handle, is_in_order }
import ./levels { Levels }
import ./units { Score, max_mark }

pub fn curve_near(scores: [Score], levels: Levels) -> Curve {
  require 2 <= scores.size <= max_mark + 1
  proved require is_in_order(scores)
  claim follows(result, scores, levels)

  full_marks = scores.size - 1
  targets = List.filled_by(scores.size, mark => Handle { mark, score: scores[mark] })
  var curve = Curve.through([targets[0], targets[full_marks]]) else panic("the scores are in order")
  var unused = copy targets
  while unused.max_by(wanted => miss(curve, wanted, levels)) is some(worst) {
    // The targets never fall, so a pull to one of them leaves the earlier pulls in place.
    invariant curve.full_marks() == full_marks and has_handles_on(curve, scores)
    invariant every wanted in unused {
      wanted.mark <= full_marks and wanted.score == scores[wanted.mark]
    }

    invariant every wanted in targets { unused.has(wanted) or curve.handles.has(wanted) }

    if miss(curve, worst, levels) <= 1 { break }
    curve = curve.pulled(worst)
    unused.retain(other => other != worst)
  }

  without_spare_handles(curve, scores, levels)
}

// Every mark has the level of its score, and is within a point of it. The two ends are exact.
pub spec fn follows(curve: Curve, scores: [Score], levels: Levels) -> Bool {
  curve.full_marks() == scores.size - 1
    and curve.score(0) == scores[0]
    and curve.score(curve.full_marks()) == scores[scores.size - 1]
    and every mark, score in scores {
      levels.rank(curve.score(mark)) == levels.rank(score)
        and (curve.score(mark) - score).abs() <= 1
    }
}

spec fn has_handles_on(curve: Curve, scores: [Score]) -> Bool {
  every handle in curve.handles {
    handle.mark < scores.size and handle.score == scores[handle.mark]
  }
}

// A later handle often makes an earlier one needless, and a crowd of them is hard to drag.
fn without_spare_handles(curve: Curve, scores: [Score], levels: Levels) -> Curve {
  proved require follows(curve, scores, levels)
  claim follows(result, scores, levels)

  var kept = curve
  for handle in curve.handles {
    simpler = kept.without(handle.mark)
    is_close = every mark, score in scores { miss(simpler, Handle { mark, score }, levels) <= 1 }
    if is_close { kept = simpler }
  }

  kept
}

// A wrong level counts as one more point, so it's never close enough.
pub fn miss(curve: Curve, wanted: Handle, levels: Levels) -> Int {
  score = curve.score(wanted.mark)
  (score - wanted.score).abs() + if levels.rank(score) == levels.rank(wanted.score) { 0 } else { 1 }
}
