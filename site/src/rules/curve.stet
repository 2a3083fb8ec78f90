// The conversion from marks to scores, and the ways in which it can be reshaped.
import json { Json }
import ./units { FullMarks, Mark, Score, max_mark, max_score }

pub data Handle { mark: Mark, score: Score }
pub Handle is Json

// Straight lines between handles, which run from no marks to full marks and never fall.
pub type Curve { pub readonly handles: List<Handle> }
  claim is_curve(@handles)

pub Curve is Json

fn is_curve(handles: [Handle]) -> Bool {
  handles.size >= 2 and handles[0].mark == 0 and every later in 0..handles.size {
    every earlier in 0..later {
      handles[earlier].mark < handles[later].mark and handles[earlier].score <= handles[later].score
    }
  }
}

pub fn Curve.through(handles: [Handle]) -> Curve? {
  claim if result is some(curve) { curve.handles == handles } else { not is_curve(handles) }

  if is_curve(handles) { Curve { handles } } else { none }
}

pub spec fn is_in_order(scores: [Score]) -> Bool {
  every later in 0..scores.size {
    every earlier in 0..later { scores[earlier] <= scores[later] }
  }
}

// Has a handle at every mark, so nothing is left to rounding.
pub fn Curve.of_scores(scores: [Score]) -> Curve {
  require 2 <= scores.size <= max_mark + 1
  proved require is_in_order(scores)
  claim result.full_marks() == scores.size - 1
  claim every mark, score in scores { result.score(mark) == score }

  Curve { handles: List.filled_by(scores.size, mark => Handle { mark, score: scores[mark] }) }
}

pub fn Curve.percentages(full_marks: FullMarks) -> Curve {
  claim result.full_marks() == full_marks

  Curve { handles: [Handle { mark: 0, score: 0 }, Handle { mark: full_marks, score: max_score }] }
}

pub fn Curve.full_marks(self) -> FullMarks { @handles[@handles.size - 1].mark }

pub fn Curve.is_end(self, mark: Int) -> Bool { mark == 0 or mark == @full_marks() }

pub fn Curve.score(self, mark: Mark) -> Score {
  require mark <= @full_marks()
  claim every handle in @handles { handle.mark != mark or result == handle.score }

  // Between two handles, it's the nearest whole score to the straight line.
  claim every next in 1..@handles.size {
    (left, right) = (@handles[next - 1], @handles[next])
    if left.mark < mark < right.mark { is_nearest(result, left, right, mark) }
  }

  at = @line_at(mark)
  score_between(@handles[at], @handles[at + 1], mark)
}

// The conversion table, in which a mark is the position of its score.
pub fn Curve.scores(self) -> List<Score> {
  // Every possible mark has exactly one whole score.
  claim result.size == @full_marks() + 1
  claim every mark in 0..result.size { result[mark] == @score(mark) }

  List.filled_by(@full_marks() + 1, mark => @score(mark))
}

pub proof fn higher_mark_never_scores_lower(curve: Curve, lower: Mark, higher: Mark) {
  require lower <= higher <= curve.full_marks()
  claim curve.score(lower) <= curve.score(higher)
}

// Puts a handle at `to`. Any handle that's in the way is pushed along, so the curve can't fall.
pub fn Curve.pulled(self, to: Handle) -> Curve {
  require to.mark <= @full_marks()
  claim result.full_marks() == @full_marks()
  claim result.score(to.mark) == to.score

  // It adds no other handle, and only moves those that are in the way.
  claim result.handles.has(to)
  claim every handle in @handles { result.handles.has(handle.pushed_by(to)) }
  claim every handle in result.handles {
    handle == to or any earlier in @handles { handle == earlier.pushed_by(to) }
  }

  var handles = @handles.map(handle => handle.pushed_by(to))
  at = handles.find_where(handle => handle.mark >= to.mark) else panic("one is at full marks")
  if handles[at].mark != to.mark { handles.insert(at, to) }
  Curve { handles }
}

fn Handle.pushed_by(self, pulled: Handle) -> Handle {
  // A handle is only moved if the curve would fall otherwise, and then no further than it has to
  // be.
  spec is_clear = (@mark < pulled.mark and @score <= pulled.score)
    or (@mark > pulled.mark and @score >= pulled.score)
  claim result == if is_clear { self } else { Handle { mark: @mark, score: pulled.score } }

  if @mark < pulled.mark { return Handle { ..self, score: min(@score, pulled.score) } }
  if @mark > pulled.mark { return Handle { ..self, score: max(@score, pulled.score) } }
  pulled
}

// Gives a mark at least the score of `to`, and every higher mark too. A pull would also bend the
// lines on both sides, so this adds the handles that hold the other scores where they are.
pub fn Curve.raised(self, to: Handle) -> Curve {
  require to.mark <= @full_marks()
  claim result.full_marks() == @full_marks()
  claim every mark in 0..=@full_marks() {
    result.score(mark) == if mark < to.mark { @score(mark) } else { max(@score(mark), to.score) }
  }

  claim every handle in @handles { result.handles.any(kept => kept.mark == handle.mark) }

  scores: List<Score> = List.filled_by(@full_marks() + 1, mark => {
    if mark < to.mark { @score(mark) } else { max(@score(mark), to.score) }
  })

  prove every higher in 0..=@full_marks() {
    every lower in 0..higher { @score(lower) <= @score(higher) }
  } by {
    higher_mark_never_scores_lower(self, lower, higher)
  }

  @refitted(scores)
}

// Keeps a handle at each mark that has one. A crowd is hard to drag, so it adds as few as it can.
fn Curve.refitted(self, scores: [Score]) -> Curve {
  proved require scores.size == @full_marks() + 1 and is_in_order(scores)
  claim result.full_marks() == @full_marks()
  claim every mark, score in scores { result.score(mark) == score }
  claim every handle in @handles { result.handles.any(kept => kept.mark == handle.mark) }

  ends = @line_ends(scores)
  var handles: List<Handle> = [Handle { mark: 0, score: scores[0] }]
  var at: Mark = 0
  while at < @full_marks() {
    invariant at <= @full_marks() and handles.size >= 1 and handles[0].mark == 0
    invariant handles[handles.size - 1].mark == at
    invariant every handle in handles { handle.mark <= at and handle.score == scores[handle.mark] }
    invariant every later in 0..handles.size {
      every earlier in 0..later { handles[earlier].mark < handles[later].mark }
    }

    invariant every next in 1..handles.size { handles[next].mark == ends[handles[next - 1].mark] }
    invariant every handle in @handles {
      handle.mark > at or handles.any(kept => kept.mark == handle.mark)
    }

    at = ends[at]
    handles.push(Handle { mark: at, score: scores[at] })
  }

  curve = Curve { handles }
  prove every mark, score in scores { curve.score(mark) == score } by {
    exact_lines_give_each_score(curve, scores, mark)
  }

  curve
}

proof fn exact_lines_give_each_score(curve: Curve, scores: [Score], mark: Mark) {
  require scores.size == curve.full_marks() + 1 and is_in_order(scores) and mark < scores.size
  require every handle in curve.handles { handle.score == scores[handle.mark] }
  require every next in 1..curve.handles.size {
    is_exact(curve.handles[next - 1].mark, curve.handles[next].mark, scores)
  }

  claim curve.score(mark) == scores[mark]

  at = curve.line_at(mark)
  prove is_exact(curve.handles[at].mark, curve.handles[at + 1].mark, scores)
}

// Where a line from each mark should end, so as to reach the next handle by the fewest lines.
fn Curve.line_ends(self, scores: [Score]) -> List<Mark> {
  proved require scores.size == @full_marks() + 1 and is_in_order(scores)
  claim result.size == @full_marks()
  claim every from, end in result { @may_join(from, end, scores) }

  var ends = List<Mark>.filled(@full_marks(), 0), lines_left = List.filled(scores.size, 0)
  for from in reverse 0..@full_marks() {
    invariant ends.size == @full_marks()
    invariant every later in from + 1..ends.size { @may_join(later, ends[later], scores) }

    next = @handles.first_where(handle => handle.mark > from) else panic("one is at full marks")
    var end: Mark = from + 1
    for to in reverse from + 2..=next.mark {
      invariant from < end <= next.mark and is_exact(from, end, scores)

      if lines_left[to] < lines_left[end] and is_exact(from, to, scores) { end = to }
    }

    ends[from] = end
    lines_left[from] = lines_left[end] + 1
  }

  ends
}

spec fn Curve.may_join(self, from: Mark, to: Mark, scores: [Score]) -> Bool {
  from < to <= @full_marks()
    and is_exact(from, to, scores)
    and not @handles.any(handle => from < handle.mark < to)
}

// Whether a line between two marks gives each mark under it just its score.
fn is_exact(from: Mark, to: Mark, scores: [Score]) -> Bool {
  require from < to < scores.size and scores[from] <= scores[to]
  claim never panics
  claim terminates

  (left, right) =
    (Handle { mark: from, score: scores[from] }, Handle { mark: to, score: scores[to] })
  every mark in from + 1..to { score_between(left, right, mark) == scores[mark] }
}

// Takes out the handle at a mark. The two at the ends always stay.
pub fn Curve.without(self, mark: Mark) -> Curve {
  claim result.full_marks() == @full_marks()
  claim result.score(0) == @score(0) and result.score(@full_marks()) == @score(@full_marks())
  claim every handle in @handles {
    result.handles.has(handle) == (handle.mark != mark or @is_end(mark))
  }

  claim every handle in result.handles { @handles.has(handle) }

  if @is_end(mark) { return self }
  at = @handles.find_where(handle => handle.mark == mark) else return self
  var handles = @handles
  _ = handles.remove(at)
  Curve { handles }
}

// The position of the handle that starts the line over this mark.
fn Curve.line_at(self, mark: Mark) -> Size {
  require mark <= @full_marks()
  claim result + 1 < @handles.size
  claim @handles[result].mark <= mark <= @handles[result + 1].mark

  var at = 0
  while @handles[at + 1].mark < mark { at += 1 }
  at
}

// A half is rounded up, in the learner's favor.
fn score_between(left: Handle, right: Handle, mark: Mark) -> Score {
  require left.mark <= mark <= right.mark and left.mark < right.mark and left.score <= right.score
  claim left.score <= result <= right.score
  claim is_nearest(result, left, right, mark)

  (run, rise) = (right.mark - left.mark, right.score - left.score)
  left.score + (2 * rise * (mark - left.mark) + run) / (2 * run)
}

spec fn is_nearest(score: Score, left: Handle, right: Handle, mark: Mark) -> Bool {
  width = right.mark - left.mark
  exact = left.score * (right.mark - mark) + right.score * (mark - left.mark)
  -width < 2 * (score * width - exact) <= width
}
