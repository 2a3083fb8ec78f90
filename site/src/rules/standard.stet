// Last term's conversion, which is the standard that this term's exam is held to.
import json { Json }
import ./curve { Curve, Handle }
import ./table_text
import ./units { FullMarks, Mark, Score }

// One that's carried over from the term before isn't turned into text, until the teacher edits it.
pub type Standard = typed(Text) | carried(Curve)
pub Standard is Json

pub fn Standard.text(self) -> Text {
  match self {
    :typed(text) => text
    :carried(curve) => table_text.write(curve)
  }
}

pub fn Standard.curve(self, full_marks: FullMarks) -> Curve {
  claim if succeeds { result.full_marks() == full_marks }

  if self is :carried(curve) and curve.full_marks() == full_marks { return curve }
  table_text.read(@text(), full_marks)
}

// The first version of the page carried a curve over as a line of text for each handle. Read as a
// typed table is now, that could move a pass mark which has already been printed.
pub fn Standard.of_first_version(text: Str, full_marks: FullMarks) -> Standard {
  lines = text.lines()
  handles = lines.filter_map(line => {
    (mark, score) = line.cut_text(", ")
    Handle { mark: try Mark.of(try mark.to_int()), score: try Score.of(try score?.to_int()) }
  })

  curve = Curve.through(handles) else return :typed(text)
  if handles.size == lines.size and curve.full_marks() == full_marks {
    :carried(curve)
  } else {
    :typed(text)
  }
}
