// Reads and writes a conversion table as lines of "mark, score".
import ./curve { Curve, Handle }
import ./entries { read_cell }
import ./pasted { Row }
import ./units { FullMarks, Mark, Score, max_score }

pub type TableError = bad_row(line: Int) | not_rising

// A table may be whole, or just a few points such as the pass mark, which straight lines then join.
// So an empty one gives plain percentages.
pub fn read(text: Str, full_marks: FullMarks) -> Curve {
  var handles = List<Handle>()
  for index, row in pasted.rows(text) {
    is_heading = index == 0 and not row.cells.any(cell => cell.bytes.any(byte => byte.is_digit()))
    if is_heading { continue }
    handles.push(read_handle(row, full_marks) else fail TableError.bad_row(row.line))
  }

  for end in Curve.percentages(full_marks).handles {
    if not handles.any(handle => handle.mark == end.mark) { handles.push(end) }
  }

  handles.sort_by(handle => handle.mark)
  Curve.through(handles) else fail TableError.not_rising
}

pub fn write(curve: Curve) -> Text {
  curve.handles.map(handle => "{handle.mark}, {handle.score}").join("\n")
}

fn read_handle(row: Row, full_marks: FullMarks) -> Handle? {
  (:number(mark), :number(score)) =
    (read_cell(row.cell(0)), read_cell(row.cell(1))) else return none
  if mark > full_marks { return none }
  Handle { mark: try Mark.of(mark), score: try Score.of(score) }
}
