// Who just missed a level, and the curve that lets them through.
import fields
import ./curve { Curve, Handle }
import ./levels { Levels }
import ./units { Mark, Score }

const max_marks_short = 2

// `level` is the name of the one that was missed, and `score` is its lowest.
pub data NearMiss { mark: Mark, marks_short: Int, level: Text, score: Score }
pub NearMiss is fields.Fields

pub fn near_miss(mark: Mark, curve: Curve, levels: Levels) -> NearMiss? {
  require mark <= curve.full_marks()

  // It's a near miss exactly if one or two more marks would earn a higher level.
  claim (result is not none)
    == (earns_more(mark, 1, curve, levels) or earns_more(mark, 2, curve, levels))

  // It has the fewest marks that would do, and the level just above the mark's own.
  claim if result is some(miss) {
    above = levels.all[levels.rank(curve.score(mark)) + 1]
    miss.mark == mark
      and miss.marks_short == (if earns_more(mark, 1, curve, levels) { 1 } else { 2 })
      and miss.level == above.name
      and miss.score == above.from
  }

  next = try levels.all.get(levels.rank(curve.score(mark)) + 1)
  for higher in mark + 1..=min(mark + max_marks_short, curve.full_marks()) {
    if curve.score(higher) >= next.from {
      return NearMiss { mark, marks_short: higher - mark, level: next.name, score: next.from }
    }
  }

  none
}

// A mark has one score, and a higher mark never earns a lower one. So a learner is only moved up by
// the curve, along with anyone who did as well and would be left behind.
pub fn NearMiss.moved_up(self, curve: Curve) -> Curve {
  require @mark <= curve.full_marks()

  curve.raised(Handle { mark: @mark, score: @score })
}

// What Move up does to the learner at `mark`, and to anyone with the `other` mark.
pub proof fn moving_up_harms_nobody(curve: Curve, levels: Levels, mark: Mark, other: Mark) {
  require mark <= curve.full_marks() and other <= curve.full_marks()
  claim if near_miss(mark, curve, levels) is some(miss) and miss.moved_up(curve) returns after {
    rank = levels.rank(curve.score(mark)) + 1
    (was, now) = (curve.score(other), after.score(other))
    is_left_alone = other < mark or levels.rank(was) >= rank
    after.full_marks() == curve.full_marks()
      and after.score(mark) == levels.all[rank].from
      and levels.rank(after.score(mark)) == rank
      and now >= was
      and now == if is_left_alone { was } else { after.score(mark) }
  }
}

spec fn earns_more(mark: Mark, extra: Size, curve: Curve, levels: Levels) -> Bool {
  mark + extra <= curve.full_marks()
    and levels.rank(curve.score(mark + extra)) > levels.rank(curve.score(mark))
}
