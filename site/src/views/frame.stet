// Where marks and scores go in the chart, in the units of its viewBox.
import ../rules/curve { Curve, Handle }
import ../rules/estimate { Range }
import ../rules/units { FullMarks, Mark, max_score }

pub const left = 44.0
pub const top = 14.0
pub const bottom = 394.0

// The learners are stacked on this line, under the curve.
pub const floor = 474.0
pub const height = 514.0

const handle_reach = 18.0

pub data Frame { width: F64, full_marks: FullMarks }

pub fn Frame.right(self) -> F64 { @width - 16.0 }
pub fn Frame.mark_width(self) -> F64 { (@right() - left) / F64(@full_marks) }
pub fn Frame.score_height(self) -> F64 { (bottom - top) / F64(max_score) }

pub fn Frame.x(self, mark: Int) -> F64 { left + F64(mark) * @mark_width() }
pub fn Frame.y(self, score: Int) -> F64 { @exact_y(F64(score)) }
fn Frame.exact_y(self, score: F64) -> F64 { bottom - score * @score_height() }

pub fn Frame.mark_at(self, x: F64) -> Mark {
  ((x - left) / @mark_width()).round().to_int_clamped(0, @full_marks)
}

// The boundary between a mark and the one before it.
pub fn Frame.edge(self, mark: Int) -> F64 { (@x(mark) - @mark_width() / 2.0).clamp(left, @right()) }

// Round marks that are far enough apart to be labeled, and then full marks.
pub fn Frame.ticks(self) -> List<Int> {
  step = [1, 2, 5, 10, 20, 50].first_where(it => F64(it) * @mark_width() >= 44.0) else 100
  var marks = List<Int>()
  for mark in 0..@full_marks - step / 2 by step { marks.push(mark) }
  marks.push(@full_marks)
  marks
}

pub fn Frame.line(self, curve: Curve) -> Text {
  curve.handles.map(handle => @point(handle.mark, F64(handle.score))).join(" ")
}

pub fn Frame.best_line(self, band: [Range]) -> Text {
  List.filled_by(band.size, mark => @point(mark, band[mark].best)).join(" ")
}

pub fn Frame.outline(self, band: [Range]) -> Text {
  upper = List.filled_by(band.size, mark => @point(mark, band[mark].high))
  lower = List.filled_by(band.size, mark => @point(mark, band[mark].low))
  (upper + lower.reversed()).join(" ")
}

fn Frame.point(self, mark: Int, score: F64) -> Text {
  "{@x(mark).to_fixed(1)},{@exact_y(score).to_fixed(1)}"
}

// The mark that a press here takes hold of. A handle nearby is preferred to the bare line.
pub fn Frame.mark_under(self, curve: Curve, x: F64, y: F64) -> Mark? {
  if @nearest(curve.handles, x, y, handle_reach) is some(mark) { return mark }
  points = List.filled_by(@full_marks + 1, mark => Handle { mark, score: curve.score(mark) })
  @nearest(points, x, y, handle_reach + @mark_width())
}

fn Frame.nearest(self, points: [Handle], x: F64, y: F64, reach: F64) -> Mark? {
  var found: Mark? = none, least = reach
  for point in points {
    distance = (@x(point.mark) - x).hypot(@y(point.score) - y)
    if distance < least { (found, least) = (point.mark, distance) }
  }

  found
}
