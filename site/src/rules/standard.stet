// Last term's conversion, which is the standard that this term's exam is held to.
import json { Json }
import ./curve { Curve, Handle }
import ./table_text
import ./units { FullMarks, Mark, Score }

// One that's carried over from the term before isn't turned into text, until the teacher edits it.
pub type Standard = typed(Text) | carried(Curve)
pub Standard is Json

pub fn Standard.text(self) -> Text {
  match self {
    :typed(text) => text
    :carried(curve) => table_text.write(curve)
  }
}

pub fn Standard.curve(self, full_marks: FullMarks) -> Curve {
  claim if succeeds { result.full_marks() == full_marks }

  if self is :carried(curve) and curve.full_marks() == full_marks { return curve }
  table_text.read(@text(), full_marks)
}
