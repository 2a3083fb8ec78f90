// All that the teacher has entered. Everything that the page shows is worked out from this.
import json { Json }
import ./curve { Curve }
import ./evidence { Evidence }
import ./levels { Levels }

pub data Workbook {
  evidence: Evidence = Evidence {},
  levels: Levels = Levels.usual(),
  drawn: Curve? = none,
}

pub Workbook is Json { is_saved = true }

// A curve that was drawn for other full marks is kept but not used, in case that was a slip.
pub fn Workbook.curve(self) -> Curve {
  claim result.full_marks() == @evidence.this.full_marks
  claim if @drawn is some(drawn) and drawn.full_marks() == result.full_marks() { result == drawn }

  full_marks = @evidence.this.full_marks
  if @drawn is some(curve) and curve.full_marks() == full_marks { return curve }
  Curve.percentages(full_marks)
}

// Her own curve, if it isn't the one in use.
pub fn Workbook.set_aside(self) -> Curve? {
  claim result == if @drawn == @curve() { none } else { @drawn }

  drawn = try @drawn
  if drawn.full_marks() == @evidence.this.full_marks { none } else { drawn }
}
