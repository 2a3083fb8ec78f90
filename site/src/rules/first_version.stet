// Upgrades the work that the first version of the page saved.
import json { Json }
import ./curve { Curve, Handle }
import ./evidence { Evidence }
import ./sheet { Sheet, empty_sheet }
import ./standard { Standard }
import ./units { FullMarks, Mark, Score }

pub data EvidenceV1 {
  last: Sheet = empty_sheet,
  this: Sheet = empty_sheet,
  shared_marks: FullMarks = 20,
  last_table: Text = "",
}

pub EvidenceV1 is Json

pub fn EvidenceV1.upgraded(take self) -> Evidence {
  standard = standard_of(@last_table, @last.full_marks)
  Evidence { last: @last, this: @this, shared_marks: @shared_marks, standard }
}

// The first version of the page carried a curve over as a line of text for each handle. Read as a
// typed table is now, that could move a pass mark which has already been printed.
fn standard_of(text: Str, full_marks: FullMarks) -> Standard {
  lines = text.lines()
  handles = lines.filter_map(line => {
    (mark, score) = line.cut_text(", ")
    Handle { mark: try Mark.of(try mark.to_int()), score: try Score.of(try score?.to_int()) }
  })

  curve = Curve.through(handles) else return :typed(text)
  if handles.size == lines.size and curve.full_marks() == full_marks {
    :carried(curve)
  } else {
    :typed(text)
  }
}
