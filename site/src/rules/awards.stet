// What a conversion gives each learner, and whose level differs between two conversions.
import ./curve { Curve }
import ./levels { Levels }
import ./roster { Learner }
import ./units { Mark, Score }

pub data Award { mark: Mark, score: Score, rank: Size }
pub data Move { key line: Int, name: Text, before: Award, after: Award }

pub fn Move.is_up(self) -> Bool { @after.rank > @before.rank }

// Whether the curve goes as far as this learner's mark.
pub fn is_covered(learner: Learner, curve: Curve) -> Bool {
  (learner.entry.mark() else 0) <= curve.full_marks()
}

pub fn award(learner: Learner, curve: Curve, levels: Levels) -> Award? {
  require is_covered(learner, curve)
  claim never panics
  claim terminates

  // Whoever has no mark gets no score and no level. Everyone else gets those of their own mark.
  claim match learner.entry {
    :sat(mark, _) => result
      == Award { mark, score: curve.score(mark), rank: levels.rank(curve.score(mark)) }
    else => result is none
  }

  mark = try learner.entry.mark()
  score = curve.score(mark)
  Award { mark, score, rank: levels.rank(score) }
}

pub fn moves(learners: [Learner], before: Curve, after: Curve, levels: Levels) -> List<Move> {
  require learners.all(learner => is_covered(learner, before) and is_covered(learner, after))
  claim never panics

  // Everyone whose level changes is listed, and nobody else is.
  claim result.size == learners.count(learner => changes_level(learner, before, after, levels))
  claim every learner in learners {
    if changes_level(learner, before, after, levels) {
      any move in result { move.line == learner.line and move.name == learner.name }
    }
  }

  claim every move in result {
    move.before.rank != move.after.rank and any learner in learners {
      move.line == learner.line
        and move.name == learner.name
        and award(learner, before, levels) == move.before
        and award(learner, after, levels) == move.after
    }
  }

  learners.filter_map(learner => {
    (was, now) = (try award(learner, before, levels), try award(learner, after, levels))
    if was.rank == now.rank { return none }
    Move { line: learner.line, name: learner.name, before: was, after: now }
  })
}

spec fn changes_level(learner: Learner, before: Curve, after: Curve, levels: Levels) -> Bool {
  learner.entry is :sat(mark, _)
    and levels.rank(before.score(mark)) != levels.rank(after.score(mark))
}
