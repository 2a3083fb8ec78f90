// Reads and writes a conversion table as lines of "mark, score".
import ./curve { Curve, Handle, higher_mark_never_scores_lower }
import ./entries { read_cell }
import ./pasted { Row }
import ./units { FullMarks, Mark, Score, max_score }

pub type TableError = bad_row(line: Int) | unclear_columns | not_rising

// A table may be whole, or just a few points such as the pass mark, which straight lines then join.
// So an empty one gives plain percentages.
pub fn read(text: Str, full_marks: FullMarks) -> Curve {
  claim if succeeds { result.full_marks() == full_marks }

  var points = List<Handle>(), headings = List<Text>()
  for index, row in pasted.rows(text) {
    if index == 0 and not row.cells.any(cell => cell.bytes.any(byte => byte.is_digit())) {
      headings = row.cells.map(cell => cell.lower_ascii())
      continue
    }

    points.push(read_handle(row, full_marks) else fail TableError.bad_row(row.line))
    if may_be_misread(row, headings) { fail TableError.unclear_columns }
  }

  filled_in(points, full_marks) else fail TableError.not_rising
}

// Lists every mark, as the printed table does, so that it reads back with the same scores.
pub fn write(curve: Curve) -> Text {
  List.filled_by(curve.full_marks() + 1, mark => "{mark}, {curve.score(mark)}").join("\n")
}

fn filled_in(points: [Handle], full_marks: FullMarks) -> Curve? {
  proved require every point in points { point.mark <= full_marks }
  claim if result is some(curve) {
    curve.full_marks() == full_marks
      and every point in points { curve.score(point.mark) == point.score }
  }

  // If the table gives a pass mark, no lower mark passes.
  claim if result is some(curve) {
    every point in points {
      if point.score > 0 and points.all(it => it.score != point.score or it.mark >= point.mark) {
        every mark in 0..point.mark { curve.score(mark) < point.score }
      }
    }
  }

  line = try line_through(points, full_marks)
  scores = List.filled_by(full_marks + 1, mark => held_back(line.score(mark), mark, points))
  prove every later in 0..scores.size {
    every earlier in 0..later { scores[earlier] <= scores[later] }
  } by {
    higher_mark_never_scores_lower(line, earlier, later)
  }

  prove every point in points {
    every mark in 0..point.mark { line.score(mark) <= point.score }
  }

  Curve.of_scores(scores)
}

fn line_through(points: [Handle], full_marks: FullMarks) -> Curve? {
  proved require every point in points { point.mark <= full_marks }
  claim if result is some(line) {
    line.full_marks() == full_marks and every point in points { line.handles.has(point) }
  }

  var handles = List<Handle>()
  handles.extend(points)
  for end in Curve.percentages(full_marks).handles {
    if not points.any(point => point.mark == end.mark) { handles.push(end) }
  }

  handles.sort_by(handle => handle.mark)
  Curve.through(handles)
}

// On a long exam, rounding would give a listed score to the marks just below its own.
fn held_back(score: Score, mark: Mark, points: [Handle]) -> Score {
  is_listed = points.any(point => point.score == score)
  is_reached = points.any(point => point.score == score and point.mark <= mark)
  if score > 0 and is_listed and not is_reached { score - 1 } else { score }
}

// The mark has to come first, and a third number could be the score. But in this page's own
// download the third column is a level, which may be named by a number.
fn may_be_misread(row: Row, headings: [Text]) -> Bool {
  if headings is ["mark", "score", "level", ..] { return false }
  is_score_first = headings is [first, ..]
    and ["score", "percent", "%"].any(word => first.contains(word))
    and not first.contains("raw")
  is_score_first or row.cells.count(cell => read_cell(cell) is :number(_)) > 2
}

fn read_handle(row: Row, full_marks: FullMarks) -> Handle? {
  (:number(mark), :number(score)) =
    (read_cell(row.cell(0)), read_cell(row.cell(1))) else return none
  if mark > full_marks { return none }
  Handle { mark: try Mark.of(mark), score: try Score.of(score) }
}
