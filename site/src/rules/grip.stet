// A point of the curve that's being held. The curve is always worked out afresh from how it
// started, so handles that were pushed aside spring back if the pull is eased.
import ./curve { Curve, Handle }
import ./units { Mark, max_score }

pub data Grip { start: Curve, from: Handle, to: Handle }

pub fn Grip.new(curve: Curve, mark: Mark) -> Grip {
  point = Handle { mark, score: curve.score(mark) }
  Grip { start: curve, from: point, to: point }
}

// The distances are from where the point was taken. It can't pass another handle or leave the
// chart.
pub fn Grip.moved(self, marks: Int, scores: Int) -> Grip {
  (lowest, highest) = @room()
  mark = (@from.mark + marks).clamp(lowest, highest)
  Grip { ..self, to: Handle { mark, score: (@from.score + scores).clamp(0, max_score) } }
}

pub fn Grip.curve(self) -> Curve {
  claim result.full_marks() == @start.full_marks()
  claim if @to == @from { result == @start } else { result.score(@to.mark) == @to.score }

  // Even a new handle that's on the curve could change how its neighbors are rounded.
  if @to == @from { return @start }
  @start.without(@from.mark).pulled(@to)
}

fn Grip.room(self) -> (Int, Int) {
  before = @start.handles.last_where(handle => handle.mark < @from.mark)
  after = @start.handles.first_where(handle => handle.mark > @from.mark)
  if before is some(left) and after is some(right) { return (left.mark + 1, right.mark - 1) }
  (@from.mark, @from.mark)
}
